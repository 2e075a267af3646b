// The words for a person's role and account, wherever people are listed.
import ../../src/people { Person }
import ../../src/roles { Role }

pub table role_title(role: Role) -> Str {
  :trainee => "Trainee"
  :lead    => "Lead auditor"
  :admin   => "Admin"
}

pub table role_with_article(role: Role) -> Str {
  :trainee => "a trainee"
  :lead    => "a lead auditor"
  :admin   => "an admin"
}

pub fn account_status(person: Person) -> Text {
  if person.is_disabled { "Disabled" } else if person.is_invited { "Invited" } else { "Active" }
}
