// The routes for the catalog of stars, which all members share.
import error
import json { Json }
import server/http { Created, Reply, Request, Response, SignedIn }
import server/verbs { Verbs }
import ./sky { Position }
import ./state { database, Star, StarName }

pub fn add_routes(edit router: http.Router<Text>) { router.write("POST /stars", create) }

pub data StarView { id: Text, name: Text, position: Position }
pub StarView is Json

pub fn StarView.new(id: Str, star: Star) -> StarView {
  StarView { id, name: star.name, position: star.position }
}

data NewStar is Json { name: StarName, position: Position }

fn create(caller: SignedIn<Text>, request: Request, new: NewStar) -> Response {
  database.write(request, caller, (state, tx) => {
    id = tx.new_id()
    star = Star { name: new.name, position: new.position, keeper: tx.user_id }
    if state.stars.has_conflict(id, star) {
      fail error.conflict("that star is already on the board", code: "star_exists")
    }

    state.stars.insert(id, star)
    Created(StarView(id, star)).respond()
  })
}
