// The first screen, which lists the cases that are open, being written and closed.
import icons { Icon }
import locale
import router
import widgets/relative_time { RelativeTime }
import ../../share/stage { Stage }
import ../../src/account
import ../../src/cases { ListedCase, Standing }
import ./briefing_forms { NewCaseDialog }
import ./layout { Shell }
import ./scores

view HomeScreen() at "/" in Shell {
  live me = await Server.account.me()
  live listed = await Server.cases.list()

  <title>"Cases"</title>
  <main class="flow">
    <header>
      <hgroup><h1>"Cases"</h1><p>"Invented factories to practice on"</p></hgroup>
      if @me.is_lead { <LeadButtons/> }
    </header>
    if @me.is_lead and @listed.is_empty() {
      <p class="empty">
        "Write a factory of your own, or load the sample to see how a case is put together."
      </p>
    } else if not @me.is_lead and not @listed.any(case => case.stage is :open) {
      <p class="empty">
        "No case is open to you just now. When a lead auditor opens one with you in its class, it will appear here."
      </p>
    }
    <Shelf title="Open now" stage={:open} listed={@listed}/>
    <Shelf title="Your drafts" stage={:draft} listed={@listed}/>
    <Shelf title="Closed" stage={:closed} listed={@listed}/>
  </main>
}

view LeadButtons() {
  var is_adding = false

  <button
    on.click={
      id = await Server.cases.load_sample()
      router.push("/cases/{id}")
    }
  >
    "Load a sample case"
  </button>
  <button class="primary" on.click={@is_adding = true}><Icon name={icons.plus}/>"New case"</button>
  if @is_adding { <NewCaseDialog on.close={@is_adding = false}/> }
}

view Shelf(title: Str, stage: Stage, listed: List<ListedCase>) {
  live shelved = listed.filter(case => case.stage == stage)

  if not @shelved.is_empty() {
    <div class="shelf">
      <h2>{title}</h2>
      <ul class="case-tiles">
        for case in @shelved { <CaseTile case={case}/> }
      </ul>
    </div>
  }
}

view CaseTile(case: ListedCase) {
  <li class="case-tile card">
    <h3><a href="/cases/{case.id}">{case.briefing.factory}</a></h3>
    <small class="muted">"Led by {case.lead}"</small>
    <p class="story">{case.briefing.story}</p>
    <footer>
      <StandingBadge standing={case.standing}/>
      <small class="when muted">
        match (case.stage, case.deadline) {
          (:open, some(at)) => { "Closes " <RelativeTime at={at}/> }
          (:open, none) => "No deadline"
          (:closed, _) => "Closed {locale.moment_date(case.since)}"
          (:draft, _) => "Only you can see it"
        }
      </small>
    </footer>
  </li>
}

view StandingBadge(standing: Standing) {
  match standing {
    :writing(cards) => <span class="badge">{cards.with_noun("card", "cards")}</span>
    :leading(reports) => <span class="badge primary">{reports.with_noun("report", "reports")}</span>
    :not_in_class => <span class="badge">"Not in the class"</span>
    :not_started => <span class="badge primary">"Not started"</span>
    :working => <span class="badge warning">"In progress"</span>
    :handed_in => <span class="badge success">"Handed in"</span>
    :marked(credits, possible, score) => <span class="row">
      if score is some(scored) {
        <span class="badge primary">"Score {scores.out_of_best(scored)}"</span>
      }
      <span class="badge success">"{credits} of {possible.with_noun("credit", "credits")}"</span>
    </span>
  }
}
