// The routes by which an owner manages the machines in their fleet.
import json { Json }
import server/http { Created, Reply, Request, Response, SignedIn }
import server/private_rows { Private }
import server/verbs { Verbs }
import ./access
import ./paging { Page, Wanted }
import ./state { database, Machine, MachineName }

pub fn add_routes(edit router: http.Router<Text>) {
  router.write("POST /machines", enroll)
  router.read("GET /machines", list)
}

data MachineView { id: Text, name: Text }
MachineView is Json { writes_null = true }

fn view(id: Str, machine: Machine) -> MachineView { MachineView { id, name: machine.name } }

data NewMachine is Json { name: MachineName }

fn enroll(caller: SignedIn<Text>, request: Request, new: NewMachine) -> Response {
  database.write(request, caller, (state, tx) => {
    id = "machine-{tx.new_id()}"
    machine = Machine { name: new.name }
    state.machines.insert((tx.user_id, id), Private(tx.user_id, machine))
    Created(view(id, machine)).respond()
  })
}

fn list(caller: SignedIn<Text>, request: Request, wanted: Wanted) -> Page<MachineView> {
  database.read(request, state => {
    viewer = access.viewer_for(caller)
    rows = state.machines.all().under(viewer.owner())
    page = rows.page(wanted.from, wanted.limit, ((_, id), stored) => view(id, viewer.open(stored)))
    Page { items: page.items, next: page.next }
  })
}
