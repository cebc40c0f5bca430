// The routes for reports of no dip. What they rule out is shown in their star's threads.
import error
import json { Json }
import server/http { Created, Reply, Request, Response, SignedIn }
import server/verbs { Verbs }
import ./pages { Page }
import ./posts { Entry }
import ./state { database }
import ./watch { Watch }

pub fn add_routes(edit router: http.Router<Text>) {
  router.write("POST /stars/:id/no-dips", create)
  router.read("GET /stars/:id/no-dips", list)
  router.write("DELETE /no-dips/:id", withdraw)
}

pub type NoDip = Entry<Watch>

pub data NoDipView { id: Text, author: Text, posted_at: Moment, watch: Watch }
pub NoDipView is Json

pub spec fn NoDipView.shows(self, no_dip: NoDip) -> Bool {
  @id == no_dip.id
    and @author == no_dip.author_name
    and @posted_at == no_dip.posted_at
    and @watch == no_dip.content
}

pub fn NoDipView.new(no_dip: NoDip) -> NoDipView {
  NoDipView {
    id: no_dip.id,
    author: no_dip.author_name,
    posted_at: no_dip.posted_at,
    watch: no_dip.content,
  }
}

fn create(caller: SignedIn<Text>, request: Request, id: Str, watched: Watch) -> Response {
  database.write(request, caller, (state, tx) => {
    if not state.stars.has(id) { fail error.not_found() }
    if watched.is_too_long() {
      fail error.bad_request("a watch can't be longer than 200 days", code: "too_long")
    }

    if not watched.is_over(tx.now) {
      fail error.bad_request("a watch can't end in the future", code: "not_over")
    }

    no_dip_id = tx.new_id()
    no_dip = posts.new(tx, id, watched)
    state.no_dips.insert(no_dip_id, no_dip)
    Created(NoDipView(posts.entry(no_dip_id, no_dip))).respond()
  })
}

fn list(_: SignedIn<Text>, request: Request, id: Str, wanted: pages.Wanted) -> Page<NoDipView> {
  database.read(request, state => {
    if not state.stars.has(id) { fail error.not_found() }
    rows = state.no_dips.all_with_key(it => it.star, id)
    pages.of(rows.page(wanted.from, wanted.limit, (key, post) => NoDipView(posts.entry(key, post))))
  })
}

fn withdraw(caller: SignedIn<Text>, request: Request, id: Str) -> Response {
  database.write(request, caller, (state, tx) => {
    posts.withdraw(edit state.no_dips, tx, id)
    http.empty(204)
  })
}
