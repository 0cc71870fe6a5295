// The routes for pupils. A group is just a label that its pupils share.
import error
import json { Json }
import server/http { Request, Response }
import server/verbs { Verbs }
import ./access { Office }
import ./names { Id, Name }
import ./paging { Page, Wanted }
import ./state { ExtraPercent, Pupil, database }

const max_pupils = 5_000

pub fn add_routes(edit router: http.Router<Text>) {
  router.read("GET /pupils", list)
  router.write("PUT /pupils/:pupil", save)
}

data PupilView is Json { id: Text, name: Text, extra_percent: Int, groups: List<Id> }

fn view(id: Str, pupil: Pupil) -> PupilView {
  PupilView { id, name: pupil.name, extra_percent: pupil.extra_percent, groups: pupil.groups }
}

fn list(_: Office, request: Request, wanted: Wanted) -> Page<PupilView> {
  database.read(request, state => {
    paging.of(state.pupils.all().page(wanted.from, wanted.limit, (id, pupil) => view(id, pupil)))
  })
}

type Groups = List<Id> where it.size <= 20

// A field that's left out keeps its saved value. A null is refused, since it could mean either that
// or "none".
data PupilForm { name: Name, extra_percent: ExtraPercent?, groups: Groups? }
PupilForm is Json { null_is_none = false }

fn save(office: Office, request: Request, pupil: Id, form: PupilForm) -> Response {
  database.write(request, office.caller, (state, tx) => {
    access.require_role(tx.role, :office)
    if not state.pupils.has(pupil) and state.pupils.size() >= max_pupils {
      fail error.conflict("a school has at most {max_pupils} pupils", code: "too_many")
    }

    var saved = state.pupils.get(pupil) else Pupil { name: form.name, extra_percent: 0, groups: [] }
    saved.name = form.name
    if form.extra_percent is some(percent) { saved.extra_percent = percent }
    if form.groups is some(groups) { saved.groups = Set.of(groups).keys() }
    state.pupils.put(pupil, saved)
    http.json_of(200, view(pupil, saved))
  })
}
