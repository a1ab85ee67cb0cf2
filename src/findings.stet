// Shows an owner the oddities in their fleet, strongest first.
import format { Flat }
import json { Json }
import server/http { Request, SignedIn }
import server/verbs { Verbs }
import ./access { Viewer }
import ./asking
import ./fleet { Finding, Fleet, Setting }
import ./norms { Rank, Scope }
import ./paging { Page, PageSize, Wanted, WantedForMachine }
import ./sections { Key, SectionName }
import ./spreads
import ./state { database, State }
import ./uniqueness

pub fn add_routes(edit router: http.Router<Text>) {
  // These compare a whole fleet, which may be at its quota of details.
  router.with(http.Options { memory: 1 << 30 }, group => {
    group.read("GET /findings", list)
    group.read("GET /unique-settings", list_unique)
  })
}

// A page's last finding. It's a place in the ranking and not an offset, so that dealing with one
// page doesn't make the next skip any.
data Cursor is Json {
  share: F64,
  agreeing: Int,
  section: Text,
  key: Text,
  group: Text,
  machine: Text,
}

fn Cursor.new(found: Finding) -> Cursor {
  reporting = 1 + found.peers.agree + found.peers.disagree + found.peers.awaited
  (share, agreeing, section, key, group) =
    norms.rank_of(found.peers.agree, reporting, found.section, found.key, found.group)
  Cursor { share, agreeing, section, key, group, machine: found.machine }
}

fn Cursor.rank(self) -> Rank { (@share, @agreeing, @section[..], @key[..], @group[..]) }

// `awaited` counts the sections that the whole fleet's agents are being asked for, and `silent`
// its machines that are silent. Findings may be missing while there are any of either.
data Findings is Json { page: Flat<Page<Finding>>, awaited: Int, silent: Int }

fn list(caller: SignedIn<Text>, request: Request, wanted: WantedForMachine) -> Findings {
  claim if succeeds {
    any page_of(_, viewer, at, _, _, _) returned page {
      viewer.owner() == caller.id and Clock.now returned at and page == result.page.value
    }
  }

  claim if succeeds {
    any asking.count_awaited(_, viewer, at) returned count {
      viewer.owner() == caller.id and Clock.now returned at and count == result.awaited
    }
  }

  claim if succeeds {
    any Viewer.count_silent(viewer, _, at) returned count {
      viewer.owner() == caller.id and Clock.now returned at and count == result.silent
    }
  }

  now = Clock.now()
  Wanted { from, limit } = wanted.page.value
  after = paging.decode_cursor<Cursor>(from)
  database.read(request, state => {
    viewer = access.viewer_for(caller)
    if wanted.machine is some(id) { viewer.check_has_machine(state, id) }
    Findings {
      page: Flat(page_of(state, viewer, now, wanted.machine, limit, after)),
      awaited: asking.count_awaited(state, viewer, now),
      silent: viewer.count_silent(state, now),
    }
  })
}

fn page_of(
  state: State,
  viewer: Viewer,
  now: Moment,
  machine: Text?,
  limit: PageSize,
  after: Cursor?,
) -> Page<Finding> {
  claim if succeeds {
    every found in result.items { viewer.stands(state, found, now) }
  }

  fleet = viewer.fleet(state, now)

  // Each norm has a finding to show, unless it's the cursor's or decisions have settled it. One
  // more than fits tells whether there's a next page.
  most = limit + 2 + state.decisions.count_under(viewer.owner())
  scope = Scope { start: after?.rank(), machine }
  var items = List<Finding>()
  for norm in norms.strongest(fleet, scope, most) {
    (rank, setting) = (norm.rank(), norm.setting())
    common: Text? = norm.common
    group = fleet.groups(setting.section)[norm.group]
    for at, member in group.members {
      if machine is some(id) and member.id != id { continue }
      if after is some(cursor) and rank == cursor.rank() and member.id <= cursor.machine {
        continue
      }

      :known(value) = member.reading(setting) else continue
      if value == common { continue }
      if viewer.decision(state, member.id, setting)?.settles(value, common) == true { continue }
      finding = group.finding(at, setting, common) else panic("the norm doesn't have a majority")
      if items.size == limit { return paging.page(items, has_more: true, Cursor.new) }
      items.push(finding)
    }
  }

  paging.page(items, has_more: false, Cursor.new)
}

// The finding about one setting on one machine, whether or not it has been settled.
pub fn find(fleet: Fleet, machine_id: Str, setting: Setting) -> Finding? {
  proved require fleet.is_consistent()
  claim if result is some(found) {
    found.machine == machine_id
      and found.setting() == setting
      and not uniqueness.is_unique(fleet.groups(setting.section), setting)
      and any group in fleet.groups(setting.section) {
        group.bears_out(found) and not uniqueness.is_usual_own_key(group, setting)
      }
  }

  broken = norms.strongest(fleet, Scope { machine: machine_id, setting }, 1)
  norm = try broken.first()
  group = fleet.groups(setting.section)[norm.group]
  at = group.members.find_where(member => member.id == machine_id)
    else panic("the norm is from the machine's own group")
  group.finding(at, setting, norm.common)
}

data UniqueView { section: SectionName, key: Key, machines: Int, unshared: Int }

fn list_unique(caller: SignedIn<Text>, request: Request, wanted: Wanted) -> Page<UniqueView> {
  now = Clock.now()
  after = paging.decode_cursor<Setting>(wanted.from)
  database.read(
    request,
    state => unique_page(access.viewer_for(caller).fleet(state, now), wanted.limit, after),
  )
}

fn unique_page(fleet: Fleet, limit: PageSize, after: Setting?) -> Page<UniqueView> {
  proved require fleet.is_consistent()

  unique = spreads.unique_settings(fleet, after, limit + 1)
  items = unique.first_items(limit).map(((it, spread)) => {
    UniqueView {
      section: it.section,
      key: it.key,
      machines: spread.compared,
      unshared: spread.lone,
    }
  })

  paging.page(items, unique.size > limit, it => Setting { section: it.section, key: it.key })
}
