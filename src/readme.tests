// The example under "Try it" in README.md, step by step.
import test_tabs { css, open_tab }
import server/scenarios { becomes_true }
import ./account { join_by_form, sign_in_by_form }
import ./main { play }
import ./screen { tick }

with scenarios, test_tabs

test "README.md's example ends with a trainee reading her marks" {
  play(() => {
    (first, private) = (open_tab("/"), open_tab("/", browser: "private"))
    sign_in_by_form(first, "admin", "a-password")
    for button in ["Load a sample case", "Open to trainees", "Open it"] { first.click(button) }

    join_by_form(private, "ann")
    expect private.has_text(css("main"), "No case is open to you just now.")

    for button in ["Choose the class", "ann, ann@example.com", "Done"] { first.click(button) }

    expect becomes_true(5s, () => private.is_visible("Silver Heron Garments"))
    for button in ["Silver Heron Garments", "Start my report"] { private.click(button) }

    for card in ["B1", "C1"] {
      tick(private, "{card}: Cite for", "1. Operators work more than 60 hours a week")
    }

    for card in ["A1", "A2"] {
      tick(private, "{card}: Cite for", "4. Workers are fined for mistakes")
    }

    private.click("Hand it in")
    expect becomes_true(5s, () => first.texts(css(".progress dd")) == ["0", "0", "1"])

    for button in ["Close and mark", "Close it"] { first.click(button) }

    expect becomes_true(5s, () => private.is_visible("My marks"))
    expect private.texts(css(".stats dd"))[..2] == ["1 of 13", "1 of 5"]
    expect private.texts(css(".reported .finding-number")) == ["1", "4"]
    expect private.texts(css(".reported .beam")) == ["Corroborated", "Rests on one source"]
    expect private.count(css(".overlooked")) == 4
  })
}
