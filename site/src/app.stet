// The page. Each screen is a view with an address. To add one, write it in a file of its own and
// import that file here.
import calls { CallError }
import site
import ../../src/authoring
import ../../src/classes
import ../../src/notes
import ../../src/reports
import ../../src/stages
import ./changes
import ./layout { Layout }
import ./account_screen
import ./case_screen
import ./home_screen
import ./people_screen
import ./report_screen
import ./reset_screens
import ./welcome { Welcome }

// The page's settings, which an ordinary app leaves as they are.
const config = site.Config {}

// A change that didn't take its turn could pass an earlier one, and opening or handing in would
// miss it. A next step takes its turn as it's typed, and is sent later.
claim before Server.reports.set_chosen() { changes.pass_turn called }
claim before Server.reports.undo_drop() { changes.pass_turn called }
claim before Server.reports.set_cited() { changes.pass_turn called }
claim before Server.reports.set_stance() { changes.pass_turn called }
claim before Server.reports.set_handed_in() { changes.pass_turn called }
claim before Server.notes.set_support() { changes.pass_turn called }
claim before Server.classes.set_members() { changes.pass_turn called }
claim before Server.stages.open() { changes.pass_turn called }
claim before Server.authoring.edit_briefing() { changes.pass_turn called }
claim before Server.authoring.delete_draft() { changes.pass_turn called }
claim before Server.authoring.add_source() { changes.pass_turn called }
claim before Server.authoring.edit_source() { changes.pass_turn called }
claim before Server.authoring.delete_source() { changes.pass_turn called }
claim before Server.authoring.add_card() { changes.pass_turn called }
claim before Server.authoring.edit_card() { changes.pass_turn called }
claim before Server.authoring.delete_card() { changes.pass_turn called }
claim before Server.authoring.add_finding() { changes.pass_turn called }
claim before Server.authoring.edit_finding() { changes.pass_turn called }
claim before Server.authoring.delete_finding() { changes.pass_turn called }

// This takes a screen's place if there's no such address, or if a query that the screen awaits is
// refused.
view ErrorPage(error: CallError) at else in Layout {
  // If a session has just ended, the layout is already offering a sign-in.
  if error.kind is :signed_out and not Server.session_ended {
    <Welcome/>
  } else {
    <main class="flow narrow">
      <h1>{error.message}</h1>
      <a href="/">"Go to the cases"</a>
    </main>
  }
}
