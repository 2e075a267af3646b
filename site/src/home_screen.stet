// The first screen, which lists the cases.
import icons { Icon }
import router
import ../../src/account
import ../../src/cases { ListedCase }
import ./briefing_forms { NewCaseDialog }
import ./layout { Shell }

view HomeScreen() at "/" in Shell {
  live me = await Server.account.me()
  live listed = await Server.cases.list()
  var is_adding = false

  <title>"Cases"</title>
  <main class="flow">
    <header>
      <hgroup><h1>"Cases"</h1><p>"Invented factories to practice on"</p></hgroup>
      if @me.is_lead {
        <button
          on.click={
            id = await Server.cases.load_sample()
            router.push("/cases/{id}")
          }
        >
          "Load a sample case"
        </button>
        <button class="primary" on.click={@is_adding = true}>
          <Icon name={icons.plus}/>"New case"
        </button>
      }
    </header>
    <ul class="case-tiles">
      for case in @listed { <CaseTile case={case}/> }
    </ul>
  </main>
  if @is_adding { <NewCaseDialog on.close={@is_adding = false}/> }
}

view CaseTile(case: ListedCase) {
  <li class="case-tile card">
    <h3><a href="/cases/{case.id}">{case.briefing.factory}</a></h3>
    <small class="muted">"Led by {case.lead}"</small>
    <p class="story">{case.briefing.story}</p>
  </li>
}
