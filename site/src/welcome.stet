// What a visitor sees in place of any screen that needs an account.
import ./rule_guide { RuleGuide }
import ./sign_in { SignInForm }

pub view Welcome() {
  <main class="welcome">
    <div class="stack">
      <p class="eyebrow">"Practice for factory auditors"</p>
      <h1>"Back Up the Finding"</h1>
      <p class="lede">
        "Read the case file of an invented clothing factory, decide what's wrong there, and cite your evidence. A finding only earns credit when two independent sources hold it up."
      </p>
      <RuleGuide/>
    </div>
    <SignInForm/>
  </main>
}
