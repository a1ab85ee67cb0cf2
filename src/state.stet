// The stored data, and the rules that it follows. Rows are kept in memory, and each change is
// synced to a log on disk before its response is sent.
import error
import server/private_rows { Private }
import server/saved_state { Tx }
import server/store
import ./access { Viewer }
import ./changes
import ./decision { Decision }
import ./fleet { Setting }
import ./labels { Labels }
import ./package_groups { Placement }
import ./peer_rules { PeerRules }
import ./quotas { Quota }
import ./sections { Details, Summary }

pub type MachineName = Text where 1 <= it.size <= 255

// `key_hash` is the hash of its agent's key, in hex.
pub data Machine {
  name: MachineName,
  key_hash: Text,
  summary: Summary? = none,
  labels: Frozen<Labels> = Frozen.of(Map()),
}

pub fn Machine.is_silent(self, now: Moment) -> Bool {
  latest = @summary else return true
  latest.has_expired(now)
}

pub data MachineIndexes {
  id: store.Index<Text>,
  key_hash: store.Index<Text>,
  digest: store.Index<(Text, Text)>,  // by owner, and each digest in the machine's summary
}

pub MachineIndexes is store.Indexes<(Text, Text), Private<Machine>> {
  fn add_keys(edit self, key: (Text, Text), stored: Private<Machine>) {
    claim every id: Text { @id.has(id) == ((old @id).has(id) or id == key.1) }

    @id.add_unique(key.1)
    @key_hash.add_unique(stored.read_for_index(@key_hash).key_hash)
    summary = stored.read_for_index(@digest).summary else return
    for _, digest in summary.digests { @digest.add((key.0, digest)) }
  }
}

pub data DetailsIndexes { weight: store.Index<Text> }  // by owner

pub DetailsIndexes is store.Indexes<(Text, Text), Private<Frozen<Details>>> {
  fn add_keys(edit self, key: (Text, Text), stored: Private<Frozen<Details>>) {
    @weight.add_amount(key.0, stored.read_for_index(@weight).weight())
  }
}

pub type DecisionKey = (Text, Text, Text, Text)             // owner, machine id, section and key
pub data DecisionIndexes { id: store.Index<(Text, Text)> }  // by owner and id

pub DecisionIndexes is store.Indexes<DecisionKey, Private<Decision>> {
  fn add_keys(edit self, key: DecisionKey, stored: Private<Decision>) {
    @id.add_unique((key.0, stored.read_for_index(@id).id))
  }
}

// Each key begins with the id of the member who owns the fleet. Any module can find, count, save
// and remove a `Private` row, but can only look inside one through access.stet.
pub type State {
  // By owner and machine id.
  pub machines: store.Table<(Text, Text), Private<Machine>, store.InMemory, MachineIndexes> =
    store.Table(),

  // By owner and machine id. A machine has a row once its agent has listed its packages.
  pub placements: store.Table<(Text, Text), Private<Placement>> = store.Table(),

  // By owner and digest.
  pub details: store.Table<(Text, Text), Private<Frozen<Details>>, store.InMemory, DetailsIndexes> =
    store.Table(),

  pub decisions: store.Table<DecisionKey, Private<Decision>, store.InMemory, DecisionIndexes> =
    store.Table(),

  // By owner. A fleet has a row once its owner has put some.
  pub peer_rules: store.Table<Text, Private<Frozen<PeerRules>>> = store.Table(),
}

pub State is store.Tables

pub const database = saved_state.Database<State>.new()

// A machine and its copied decisions are saved as one change, so that a refusal or a crash can't
// leave some of them. The quota has room for 25,000 copies, which take up to 220 MB.
pub const store_options = saved_state.Options { max_change_bytes: 256 << 20 }

// Deletes a batch of a removed member's rows, and returns whether there may be more.
pub fn State.remove_member(edit self, edit tx: Tx, _member_id: Str) -> Bool {
  // A new table won't compile until it's listed here.
  State { machines: _, placements: _, details: _, decisions: _, peer_rules: _ } = self
  @peer_rules.remove(tx.user_id)
  batch = 1_000
  not @decisions.remove_range(:under(tx.user_id), batch).is_empty()
    or not @details.remove_range(:under(tx.user_id), batch).is_empty()
    or not @placements.remove_range(:under(tx.user_id), batch).is_empty()
    or not @machines.remove_range(:under(tx.user_id), batch).is_empty()
}

pub State is saved_state.Stored {
  keeps_members = true

  // A key may be replaced, or its machine removed, while a request that used it is waiting.
  fn check_caller(self, user: saved_state.AppUser, _now: Moment) {
    hash = user.key_hash else return
    if @machines.count_by(it => it.key_hash, hash) == 0 { fail error.new(401, code: "key_revoked") }
  }

  // This runs after every change, whichever route made it. If a rule is broken, nothing is saved.
  fn rules(before: State, after: State, edit tx: Tx) {
    // A new table won't compile until it's listed here.
    State { machines, placements, details, decisions, peer_rules } = after

    own_decisions = decisions.all_changes(before.decisions, ((owner, _, _, _), _, row) => {
      owner == tx.user_id and belongs_to(row, owner)
    })

    kept_own_decisions =
      tx.keeps_rule("only a fleet's owner makes or withdraws a decision", own_decisions)
    proved require kept_own_decisions

    own_peer_rules = peer_rules.all_changes(before.peer_rules, (owner, _, row) => {
      owner == tx.user_id and belongs_to(row, owner)
    })

    kept_own_peer_rules =
      tx.keeps_rule("only a fleet's owner changes its peer rules", own_peer_rules)
    proved require kept_own_peer_rules

    // An agent signs in as its machine.
    own_machines = machines.all_changes(before.machines, ((owner, id), old_row, row) => {
      is_own_agent = id == tx.user_id and old_row is not none and row is not none
      (owner == tx.user_id or is_own_agent) and belongs_to(row, owner)
    })

    kept_own_machines =
      tx.keeps_rule("only its owner or its own agent changes a machine", own_machines)
    proved require kept_own_machines

    // One machine's summary can bring others into its group.
    own_placements = placements.all_changes(before.placements, ((owner, _), _, row) => {
      before.is_in_fleet(tx.user_id, owner) and belongs_to(row, owner)
    })

    kept_own_placements =
      tx.keeps_rule("only a fleet's owner and agents change its groups", own_placements)
    proved require kept_own_placements

    own_details = details.all_changes(before.details, ((owner, _), _, row) => {
      before.is_in_fleet(tx.user_id, owner) and belongs_to(row, owner)
    })

    kept_own_details =
      tx.keeps_rule("only a fleet's owner and agents change its details", own_details)
    proved require kept_own_details

    details_fit = details.all_changes(before.details, ((owner, _), _, row) => {
      row is none or details.sum_by(it => it.weight, owner) <= Quota.detail_bytes.most
    })

    tx.guard_rule(
      "a fleet has at most 128 MB of details",
      details_fit,
      message: Quota.detail_bytes.refusal,
    )

    tx.guard_rule(
      "a fleet has at most 2,000 machines",
      machines.count_under(tx.user_id) <= Quota.machines.most,
      message: Quota.machines.refusal,
    )

    tx.guard_rule(
      "a fleet has at most 50,000 decisions",
      decisions.count_under(tx.user_id) <= Quota.decisions.most,
      message: Quota.decisions.refusal,
    )

    // These look inside the rows, so they're proved for every route and never run. The `if` leaves
    // out the tests that break a rule on purpose.
    if not tx.skips_proof {
      proved require every viewer: Viewer, digest: Text {
        changes.details_match_digest(before, after, viewer, digest)
      }

      proved require every viewer: Viewer, digest: Text {
        changes.upload_fits_share(before, after, viewer, digest, tx.user_id)
      }

      proved require every viewer: Viewer, id: Text {
        changes.only_own_agent_reports(before, after, viewer, id, tx.user_id, tx.now)
      }

      proved require every viewer: Viewer, id: Text, section: Text {
        changes.only_owner_sets_peers(before, after, viewer, id, section, tx.user_id)
      }

      proved require every viewer: Viewer, labeled: Text, id: Text, setting: Setting {
        changes.peers_change_no_decision(before, after, viewer, labeled, id, setting, tx.now)
      }

      proved require every viewer: Viewer, id: Text, setting: Setting {
        changes.decision_answers_finding(before, after, viewer, id, setting, tx.now)
      }
    }
  }
}

fn State.is_in_fleet(self, user_id: Str, owner: Str) -> Bool {
  user_id == owner or @machines.has((owner, user_id))
}

// A row's owner decides who can read it, so it has to be the one in the row's key.
fn belongs_to<T>(row: Private<T>?, owner: Str) -> Bool {
  if row is some(stored) { stored.owner == owner } else { true }
}
