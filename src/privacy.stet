// Proves that a secret makes no difference to someone who may not know it. Each proof makes a call,
// changes the secret to anything else, and makes the call again. Nothing runs this code. Add a line
// for each new query or mutation that takes a case's id.
import calls { Edit, Seen, TextEdit }
import server/backend { Tx, User }
import server/private_rows { Private }
import ../share/briefing { Briefing }
import ../share/case_file {
  CardDetails, CardId, CaseFile, FindingId, Source, SourceDetails, SourceId,
}
import ../share/report { Dropped, Link, Report, Stance }
import ./authoring { FindingDetails, WholeCard, WholeDraft, WholeFinding }
import ./cases
import ./classes
import ./debrief
import ./notes
import ./reports
import ./roles { Role }
import ./stages
import ./state { Class, Notes, ReportKey, State }

// Something else that a case's row might have said. `no_case` is that it had never been written.
// `new_server` takes away everything at once, including who has started.
pub type Row =
  | notes(Notes)
  | report(author_id: Text, written: Report)
  | file(CaseFile)
  | class(Class)
  | no_case
  | new_server

pub data Secret { case_id: Text, row: Row }

// These two don't call access.stet, or a mistake there would change the rule along with the code.

// Whether the user isn't to know that the case exists.
fn is_stranger(db: State, user: User, case_id: Str) -> Bool {
  case = db.cases.get(case_id) else return false
  case.lead_id != user.id
    and (case.stage is :draft
      or (user.role < Role.admin.rank() and not db.is_in_class(case_id, user.id)))
}

fn Secret.is_hidden_from(self, db: State, user: User) -> Bool {
  case = db.cases.get(@case_id) else return false
  is_its_lead = case.lead_id == user.id
  is_shared = case.stage is :closed and (is_its_lead or db.attempts.has((@case_id, user.id)))
  match @row {
    :notes(_) => not is_its_lead and not is_shared
    :report(author_id, _) => author_id != user.id and case.stage is not :draft and not is_shared
    :file(_) | :no_case | :new_server => is_stranger(db, user, @case_id)
    :class(other) => {
      has_started = db.attempts.has((@case_id, user.id))
      could_close = user.role >= Role.admin.rank() and case.stage is :open and not has_started

      // People may be able to tell whether they themselves are in its class.
      is_same_place =
        (has_started or other.chosen.has(user.id)) == db.is_in_class(@case_id, user.id)
      not is_its_lead and not could_close and is_same_place
    }
  }
}

fn Secret.plant(self, edit db: State) {
  match @row {
    :notes(other) => db.notes.put(@case_id, Private(db.cases.get(@case_id)?.lead_id else "", other))
    :report(author_id, other) => db.reports.put((@case_id, author_id), Private(author_id, other))
    :file(other) => db.files.put(@case_id, other)
    :class(other) => db.classes.put(@case_id, other)
    :no_case => {
      db.cases.remove(@case_id)
      db.files.remove(@case_id)
      db.notes.remove(@case_id)
      db.classes.remove(@case_id)
    }
    :new_server => db = State {}
  }
}

type Outcome<T, E> = answered(T) | refused(E)

// ## Queries

fn ask<T: Owned, E: Owned>(db: State, query: fn(State) -> T fails E) -> Outcome<T, E> {
  :answered(query(db) catch refusal { return :refused(refusal) })
}

// Whether the query about case `id` gives the same answer, or the same refusal, whatever the secret
// is.
inline fn query_keeps<T: Owned, E: Owned>(
  edit db: State,
  user: User,
  secret: Secret,
  id: Str,
  query: fn(State) -> T fails E,
) -> ProofOnly<Bool> {
  if secret.row is :new_server and id != secret.case_id { return proof_only(true) }
  if not secret.is_hidden_from(db, user) { return proof_only(true) }
  before = ask(db, query)
  secret.plant(edit db)
  after = ask(db, query)
  proof_only(identical(before, after))
}

pub fn case_keeps_secrets(edit db: State, user: User, secret: Secret, id: Text) -> ProofOnly<Bool>
    fails nothing {
  claim result

  query_keeps(edit db, user, secret, id, it => cases.get(user, it, id))
}

// This is the one part of cases.list that reads a file, notes or a report. It's given the saved
// case.
pub fn standing_keeps_secrets(
  edit db: State,
  user: User,
  secret: Secret,
  id: Text,
) -> ProofOnly<Bool> fails nothing {
  claim result

  case = db.cases.get(id) else return proof_only(true)
  query_keeps(edit db, user, secret, id, it => cases.standing_with(it, user, id, case))
}

pub fn notes_keep_secrets(edit db: State, user: User, secret: Secret, id: Text) -> ProofOnly<Bool>
    fails nothing {
  claim result

  query_keeps(edit db, user, secret, id, it => notes.list(user, it, id))
}

pub fn own_report_keeps_secrets(
  edit db: State,
  user: User,
  secret: Secret,
  id: Text,
) -> ProofOnly<Bool> fails nothing {
  claim result

  query_keeps(edit db, user, secret, id, it => reports.mine(user, it, id))
}

pub fn roster_keeps_secrets(edit db: State, user: User, secret: Secret, id: Text) -> ProofOnly<Bool>
    fails nothing {
  claim result

  is_kept = query_keeps(edit db, user, secret, id, it => reports.roster(user, it, id))
  prove is_kept by { cases secret.row }
  is_kept
}

pub fn one_report_keeps_secrets(
  edit db: State,
  user: User,
  secret: Secret,
  id: Text,
  author_id: Text,
) -> ProofOnly<Bool> fails nothing {
  claim result

  is_kept =
    query_keeps(edit db, user, secret, id, it => debrief.one_report(user, it, id, author_id))
  prove is_kept by { cases secret.row }
  is_kept
}

// For another case, this query's own claims say that its marks come from that case's rows. For
// someone who is due the marks, they say that it sends just those of the people who started.
pub fn debrief_keeps_secrets(edit db: State, user: User, secret: Secret) -> ProofOnly<Bool>
    fails nothing {
  claim result

  id = secret.case_id
  if secret.row is :class(_)
      and db.attempts.has((id, user.id))
      and db.cases.get(id)?.stage == :closed {
    return proof_only(true)
  }

  is_kept = query_keeps(edit db, user, secret, id, it => debrief.reports(user, it, id))
  prove is_kept by { cases secret.row }
  is_kept
}

// ## Mutations

// Gives the refusal, or else the user's own report as it was saved.
inline fn try_on<E>(
  take db: State,
  take tx: Tx,
  key: ReportKey,
  mutation: fn(edit State, edit Tx) fails E,
) -> Outcome<Private<Report>?, E> {
  // allow(lost-edit): each try is made on copies, which are only compared.
  mutation(edit db, edit tx) catch refusal { return :refused(refusal) }
  :answered(db.reports.get(key))
}

// Whether the mutation has the same outcome, whatever the secret is.
inline fn mutation_keeps<E>(
  db: State,
  tx: Tx,
  user: User,
  secret: Secret,
  mutation: fn(edit State, edit Tx) fails E,
) -> ProofOnly<Bool> {
  if not secret.is_hidden_from(db, user) { return proof_only(true) }
  var changed = copy db
  secret.plant(edit changed)
  before = try_on(copy db, copy tx, (secret.case_id, user.id), mutation)
  after = try_on(changed, copy tx, (secret.case_id, user.id), mutation)
  proof_only(identical(before, after))
}

pub type ReportCall =
  | start
  | set_chosen(FindingId, Bool)
  | undo_drop(FindingId, Dropped)
  | set_cited(Link, Bool)
  | set_stance(FindingId, Stance)
  | write_next_step(FindingId, TextEdit)
  | set_handed_in(Bool)

fn send_report_call(edit db: State, edit tx: Tx, user: User, id: Text, call: ReportCall) {
  match call {
    :start => reports.start(user, edit db, edit tx, id)
    :set_chosen(finding, is_on) =>
      _ = reports.set_chosen(user, edit db, edit tx, id, finding, is_on)
    :undo_drop(finding, dropped) =>
      _ = reports.undo_drop(user, edit db, edit tx, id, finding, dropped)
    :set_cited(link, is_on) => reports.set_cited(user, edit db, edit tx, id, link, is_on)
    :set_stance(finding, stance) => reports.set_stance(user, edit db, edit tx, id, finding, stance)
    :write_next_step(finding, typed) =>
      _ = reports.write_next_step(user, edit db, edit tx, id, finding, typed)
    :set_handed_in(is_on) => reports.set_handed_in(user, edit db, edit tx, id, is_on)
  }
}

pub fn report_calls_keep_secrets(
  db: State,
  tx: Tx,
  user: User,
  secret: Secret,
  call: ReportCall,
) -> ProofOnly<Bool> fails nothing {
  claim result

  is_kept = mutation_keeps(
    db,
    tx,
    user,
    secret,
    (it, its_tx) => send_report_call(edit it, edit its_tx, user, secret.case_id, call),
  )
  prove is_kept by { cases call }
  is_kept
}

pub type CaseCall =
  | move_deadline(Edit<Moment?>)
  | return_to_draft
  | duplicate
  | set_members(List<Text>, Bool)

fn send_case_call(edit db: State, edit tx: Tx, user: User, id: Text, call: CaseCall) {
  match call {
    :move_deadline(change) => _ = stages.move_deadline(user, edit db, edit tx, id, change)
    :return_to_draft => stages.return_to_draft(user, edit db, edit tx, id)
    :duplicate => _ = cases.duplicate(user, edit db, edit tx, id)
    :set_members(people, are_in) => classes.set_members(user, edit db, edit tx, id, people, are_in)
  }
}

pub fn case_calls_keep_secrets(
  db: State,
  tx: Tx,
  user: User,
  secret: Secret,
  call: CaseCall,
) -> ProofOnly<Bool> fails nothing {
  claim result

  mutation_keeps(
    db,
    tx,
    user,
    secret,
    (it, its_tx) => send_case_call(edit it, edit its_tx, user, secret.case_id, call),
  )
}

pub fn closing_keeps_secrets(
  db: State,
  tx: Tx,
  user: User,
  secret: Secret,
  counted: List<Text>,
) -> ProofOnly<Bool> fails nothing {
  claim result

  mutation_keeps(
    db,
    tx,
    user,
    secret,
    (it, its_tx) => stages.close(user, edit it, edit its_tx, secret.case_id, counted),
  )
}

pub type DraftCall =
  | open(Moment?)
  | set_support(Link, Bool)
  | edit_briefing(Edit<Briefing>)
  | delete_draft(Seen<WholeDraft>)
  | add_source(SourceDetails)
  | edit_source(SourceId, Edit<SourceDetails>)
  | delete_source(Seen<Source>)
  | add_card(CardDetails)
  | edit_card(CardId, Edit<CardDetails>)
  | delete_card(Seen<WholeCard>)
  | add_finding(FindingDetails)
  | edit_finding(FindingId, Edit<FindingDetails>)
  | delete_finding(Seen<WholeFinding>)

fn send_draft_call(edit db: State, edit tx: Tx, user: User, id: Text, call: DraftCall) {
  match call {
    :open(deadline) => stages.open(user, edit db, edit tx, id, deadline)
    :set_support(link, supports) => notes.set_support(user, edit db, id, link, supports)
    :edit_briefing(change) => _ = authoring.edit_briefing(user, edit db, id, change)
    :delete_draft(seen) => authoring.delete_draft(user, edit db, id, seen)
    :add_source(details) => _ = authoring.add_source(user, edit db, id, details)
    :edit_source(source, change) => _ = authoring.edit_source(user, edit db, id, source, change)
    :delete_source(seen) => authoring.delete_source(user, edit db, id, seen)
    :add_card(details) => _ = authoring.add_card(user, edit db, id, details)
    :edit_card(card, change) => _ = authoring.edit_card(user, edit db, id, card, change)
    :delete_card(seen) => authoring.delete_card(user, edit db, id, seen)
    :add_finding(details) => _ = authoring.add_finding(user, edit db, edit tx, id, details)
    :edit_finding(finding, change) => _ = authoring.edit_finding(user, edit db, id, finding, change)
    :delete_finding(seen) => authoring.delete_finding(user, edit db, id, seen)
  }
}

pub fn draft_calls_keep_secrets(
  db: State,
  tx: Tx,
  user: User,
  secret: Secret,
  call: DraftCall,
) -> ProofOnly<Bool> fails nothing {
  claim result

  mutation_keeps(
    db,
    tx,
    user,
    secret,
    (it, its_tx) => send_draft_call(edit it, edit its_tx, user, secret.case_id, call),
  )
}
