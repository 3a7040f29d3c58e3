// Citing a violation.
import server/scenarios
import ./helpers { administrator, cite, open_office, terms, with_server }

test "only an inspector cites, and only a known owner for a known severity" with scenarios {
  with_server(() => {
    office = open_office()
    for other in [office.sue, office.olga, administrator()] {
      expect cite(other, "olga").status() == 403
    }

    expect cite(office.ian, "nobody").text_at("field") == "owner_id"
    expect cite(office.ian, "sue").text_at("field") == "owner_id"
    expect cite(office.ian, "olga", "unheard-of").text_at("field") == "severity"
    expect cite(office.ian, "olga").status() == 201
  })
}

test "the severity sets the deadline, and a later table doesn't move it" with scenarios {
  with_server(() => {
    office = open_office()
    case = office.new_case()
    expect administrator().put("/severities/hazardous", terms(5, 99)).status() == 200
    expect cite(office.ian, "olga").text_at("deadline") == "2027-03-06"
    expect office.olga.get(case).text_at("deadline") == "2027-03-31"
    expect administrator().delete("/severities/hazardous").status() == 204
    expect office.olga.get(case).text_at("deadline") == "2027-03-31"
  })
}
