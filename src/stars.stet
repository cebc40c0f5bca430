// The routes for the catalog of stars, which all members share.
import error
import json { Json }
import server/http { Created, Reply, Request, Response, SignedIn }
import server/verbs { Verbs }
import ./pages { Page, PageSize }
import ./posts
import ./sky { Position }
import ./star_names { name_key, NewName }
import ./state { database, Star }

pub fn add_routes(edit router: http.Router<Text>) {
  router.write("POST /stars", create)
  router.read("GET /stars", list)
  router.read("GET /stars/:id", show)
  router.write("PUT /stars/:id/position", correct_position)
  router.write("DELETE /stars/:id", remove)
}

pub data StarView { id: Text, name: Text, position: Position }
pub StarView is Json

pub fn StarView.new(id: Str, star: Star) -> StarView {
  StarView { id, name: star.name, position: star.position }
}

data NewStar is Json { name: NewName, position: Position }

fn create(caller: SignedIn<Text>, request: Request, new: NewStar) -> Response {
  database.write(request, caller, (state, tx) => {
    if state.stars.count_by(it => it.name, name_key(new.name)) > 0 {
      fail error.conflict("that star is already on the board", code: "star_exists")
    }

    id = tx.new_id()
    star = Star { name: new.name, position: new.position, keeper: tx.user_id }
    state.stars.insert(id, star)
    Created(StarView(id, star)).respond()
  })
}

data Search is http.Query { name: Text = "", from: Text = "", limit: PageSize = pages.usual_size }

fn list(_: SignedIn<Text>, request: Request, search: Search) -> Page<StarView> {
  database.read(request, state => {
    matches = state.stars.all_by(it => it.name).with_prefix(name_key(search.name))
    pages.of(matches.page(search.from, search.limit, (id, star) => StarView(id, star)))
  })
}

fn show(_: SignedIn<Text>, id: Str) -> StarView {
  StarView(id, error.found(database.state().stars.get(id)))
}

fn correct_position(
  caller: SignedIn<Text>,
  request: Request,
  id: Str,
  position: Position,
) -> Response {
  database.write(request, caller, (state, tx) => {
    star = error.found(state.stars.get(id))
    if not star.may_be_corrected_in(tx) {
      fail error.forbidden("only a star's keeper can correct it")
    }

    corrected = Star { ..star, position, keeper: tx.user_id }
    state.stars.put(id, corrected)
    http.json_of(200, StarView(id, corrected))
  })
}

fn remove(caller: SignedIn<Text>, request: Request, id: Str) -> Response {
  database.write(request, caller, (state, tx) => {
    star = error.found(state.stars.get(id))
    if star.keeper != tx.user_id { fail error.forbidden("only a star's keeper can remove it") }

    // Its posts go with it, and only its author can withdraw a post.
    if posts.has_other_author(state.reports, id, tx.user_id)
        or posts.has_other_author(state.no_dips, id, tx.user_id) {
      fail error.conflict("other members have posted on that star", code: "others_posted")
    }

    state.remove_star(id)
    http.empty(204)
  })
}
