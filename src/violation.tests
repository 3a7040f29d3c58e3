fn date(text: Str) -> Date { Date.parse(text) else panic("that's a date") }

fn cited(on: Str, correction_days: Days, extension_cap_days: Days) -> Case {
  Case(Citation {
    owner_id: "olga",
    address: "1 Elm Street",
    description: "The fire escape is loose.",
    severity: "hazardous",
    terms: Terms { correction_days, extension_cap_days },
    cited_by: "ian",
    cited_on: date(on),
  })
}

test "a deadline counts calendar days" {
  expect cited("2027-03-01", 30, 0).deadline == date("2027-03-31")
  expect cited("2027-03-01", 0, 0).deadline == date("2027-03-01")
  expect cited("2027-12-31", 1, 0).deadline == date("2028-01-01")
  expect cited("2028-02-28", 2, 0).deadline == date("2028-03-01")
}

test "a case is overdue from the day after its deadline" {
  case = cited("2027-03-01", 30, 0)
  expect not case.is_overdue(date("2027-03-31"))
  expect case.is_overdue(date("2027-04-01"))
}

test "extensions add up to the cap, and no further" {
  var case = cited("2027-03-01", 30, 20)
  case.extend("ian", 15)
  expect case.extend("sue", 6) fails :past_cap(5)
  expect case.deadline == date("2027-04-15")
  case.extend("sue", 5)
  expect case.deadline == date("2027-04-20") and case.latest_deadline() == case.deadline
  expect case.extend("sue", 1) fails :past_cap(0)
}

test "a cap of none allows no extension" {
  var case = cited("2027-03-01", 1, 0)
  expect case.extend("sue", 1) fails :past_cap(0)
}
