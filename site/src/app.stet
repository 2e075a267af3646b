// The page. Each screen is a view with an address. To add one, write it in a file of its own and
// import that file here.
import calls { CallError }
import site
import ../../src/authoring
import ../../src/classes
import ../../src/notes
import ../../src/reports
import ../../src/stages
import ./turns
import ./layout { Layout }
import ./account_screen
import ./case_screen
import ./home_screen
import ./people_screen
import ./report_screen
import ./reset_screens
import ./welcome { Welcome }

// The page's settings, which an ordinary app leaves as they are.
const config = site.Config {}

// A change that didn't take its turn could pass an earlier one, and opening or handing in would
// miss it. A next step takes its turn as it's typed, and is sent later.
claim before Server.reports.set_chosen() { turns.pass called }
claim before Server.reports.undo_drop() { turns.pass called }
claim before Server.reports.set_cited() { turns.pass called }
claim before Server.reports.set_stance() { turns.pass called }
claim before Server.reports.set_handed_in() { turns.pass called }
claim before Server.notes.set_support() { turns.pass called }
claim before Server.classes.set_members() { turns.pass called }
claim before Server.stages.open() { turns.pass called }
claim before Server.authoring.edit_briefing() { turns.pass called }
claim before Server.authoring.delete_draft() { turns.pass called }
claim before Server.authoring.add_source() { turns.pass called }
claim before Server.authoring.edit_source() { turns.pass called }
claim before Server.authoring.delete_source() { turns.pass called }
claim before Server.authoring.add_card() { turns.pass called }
claim before Server.authoring.edit_card() { turns.pass called }
claim before Server.authoring.delete_card() { turns.pass called }
claim before Server.authoring.add_finding() { turns.pass called }
claim before Server.authoring.edit_finding() { turns.pass called }
claim before Server.authoring.delete_finding() { turns.pass called }

// This takes a screen's place if there's no such address, or if a query that the screen awaits is
// refused.
view ErrorPage(error: CallError) at else in Layout {
  // If a session has just ended, the layout is already offering a sign-in.
  if error.kind is :signed_out and not Server.session_ended {
    <Welcome/>
  } else {
    <main class="flow narrow">
      <h1>{error.message}</h1>
      <a href="/">"Go to the cases"</a>
    </main>
  }
}
