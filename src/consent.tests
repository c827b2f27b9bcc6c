import calls { Edit, Seen }
import test_tabs { css }
import server/scenarios { TestClient, becomes_true, wait }
import ../share/schedules { away, shift }
import ./account { signed_in }
import ./confirming
import ./dates
import ./departments
import ./finder
import ./fixtures {
  Committee, committee_on_8_hour_shifts, flagged_for_rest, kitchen_with_only_ann, minutes_left,
  nine_to_five, propose, removal, remove_department, reviewed, set_limits, set_terms, skip_shift,
}
import ./main { play, race, restart }
import ./request { copied_lines, open_request }
import ./review
import ./schedule

with scenarios

fn agree(member: TestClient, id: Str, hours: Int) {
  member.send(Server.consent.give(id, hours * 60))
}

// Returns the length of each day that they're shown, in minutes.
fn days_of(member: TestClient) -> List<Int> {
  member.send(Server.consent.mine()).filter_map(it => it.day.map(day => Int(day)))
}

// Returns what each date would cost, and who would be seated.
fn suggestions(member: TestClient) -> List<Text> {
  member.send(Server.dates.ranking()).ranked.map(date => {
    names = date.benches.filter_map(it => it.choose(:delegates_first)).map(it => copy it.name)
    "{names.join(" and ")} for {(date.minutes else panic("it's ranked")) / 60}"
  })
}

test "each member is told their own day, if it's too long" {
  play(() => {
    Committee { chair, ann, bo, cy, di } = committee_on_8_hour_shifts(longest_day: 14)
    _ = nine_to_five(chair, 9)
    expect [chair, ann, bo, cy, di].map(days_of) == [[], [], [], [32 * 60], []]
    set_limits(chair, 8)
    expect [chair, ann, bo, cy, di].map(days_of) == [[], [10 * 60], [14 * 60], [32 * 60], [9 * 60]]
  })
}

test "a day's hours are those that the clock reads, even on the night when it changes" {
  play(() => {
    Committee { chair, cy, .. } = committee_on_8_hour_shifts(longest_day: 14)
    set_terms(chair, zone: "America/New_York")
    _ = nine_to_five(chair, 14)
    expect days_of(cy) == [32 * 60]
  })
}

test "consent is for one person and one date, on the map too" {
  play(() => {
    Committee { chair, ann, cy, di, .. } = committee_on_8_hour_shifts(longest_day: 14)
    (ninth, tenth) = (nine_to_five(chair, 9), nine_to_five(chair, 10))
    for other in [chair, di] {
      expect agree(other, ninth, 32) fails e
        and e.message == "Your consent isn't needed for that date."
    }

    agree(cy, ninth, 32)
    for other in [chair, di] { other.send(Server.consent.withdraw(ninth)) }
    expect suggestions(chair) == ["ann and cy for 6", "ann and di for 13"]
    expect chair.send(reviewed(chair, tenth, [ann, cy])) fails e
      and e.message.contains("short of rest")
    expect chair.send(Server.finder.search(none, 8))[8].slots[1..4].map(it => it.outcome)
      == [:costs(900), :costs(360), :costs(660)]

    // The same times are another date once they've been removed.
    chair.send(removal(chair, ninth))
    _ = nine_to_five(chair, 9)
    expect suggestions(chair) == ["ann and di for 13", "ann and di for 13"]
  })
}

test "giving or withdrawing consent outdates a review, unless it changes nothing" {
  play(() => {
    Committee { chair, ann, cy, di, .. } = committee_on_8_hour_shifts(longest_day: 14)
    id = nine_to_five(chair, 9)
    for change in [Server.consent.give(id, 32 * 60), Server.consent.withdraw(id)] {
      outdated = reviewed(chair, id, [ann, di])
      cy.send(change)
      expect chair.send(outdated) fails e and e.code == "review_again"
      current = reviewed(chair, id, [ann, di])
      cy.send(change)
      chair.send(current)
    }
  })
}

test "consent covers a day up to the length that was shown, and no longer" {
  play(() => {
    Committee { chair, cy, .. } = committee_on_8_hour_shifts(longest_day: 14)
    id = nine_to_five(chair, 9)
    cy.send(Server.schedule.add(shift(10, "07:00", "07:01")))
    agree(cy, id, 32)
    expect suggestions(chair) == ["ann and di for 13"]
    cy.send(Server.schedule.remove(Seen.of(cy.send(Server.schedule.mine())[1])))
    expect suggestions(chair) == ["ann and cy for 6"]

    cy.send(Server.schedule.add(shift(10, "07:00", "09:00")))
    for hours in [34, 32] { agree(cy, id, hours) }
    expect suggestions(chair) == ["ann and cy for 6"]
    expect cy.send(Server.consent.mine())
      == [OwnDay { date_id: id, day: 34 * 60, consented: 34 * 60 }]
  })
}

test "consent isn't asked of someone who's away or has no post, but can still be withdrawn" {
  play(() => {
    Committee { chair, cy, .. } = committee_on_8_hour_shifts(longest_day: 14)
    id = nine_to_five(chair, 9)
    agree(cy, id, 32)
    if each(true, false) {
      cy.send(Server.schedule.add(away(9)))
    } else {
      remove_department(chair, "Stores")
    }

    expect cy.send(Server.consent.mine()) == [OwnDay { date_id: id, day: none, consented: 32 * 60 }]
    expect agree(cy, id, 33) fails e and e.message == "Your consent isn't needed for that date."
    cy.send(Server.consent.withdraw(id))
    expect cy.send(Server.consent.mine()).is_empty()
  })
}

test "consent is neither given nor withdrawn once the date has started" {
  play(() => {
    Committee { chair, ann, cy, .. } = committee_on_8_hour_shifts(longest_day: 8)
    (held, missed) = (propose(chair, 1, "10:00", "16:00"), propose(chair, 1, "10:00", "17:00"))
    agree(ann, held, 9)
    agree(cy, held, 21)
    chair.send(reviewed(chair, held, [ann, cy]))
    wait(1h)
    for id in [held, missed] {
      for change in [Server.consent.give(id, 40 * 60), Server.consent.withdraw(id)] {
        expect cy.send(change) fails e and e.message == "That time has already passed."
      }
    }

    expect cy.send(Server.consent.mine()).is_empty()
  })
}

test "confirming one session can flag another, until there's consent to both or one is canceled" {
  play(() => {
    Committee { chair, ann, cy, di, .. } = committee_on_8_hour_shifts(longest_day: 14)
    skip_shift(ann, 11)
    (morning, evening) =
      (propose(chair, 11, "07:00", "10:00"), propose(chair, 11, "17:00", "22:00"))
    expect suggestions(chair) == ["ann and cy for 0", "ann and cy for 0"]
    chair.send(reviewed(chair, morning, [ann, cy]))
    expect days_of(ann) == [15 * 60] and days_of(cy) == [32 * 60]
    expect suggestions(chair) == ["bo and di for 5"]

    agree(ann, evening, 15)
    chair.send(reviewed(chair, evening, [ann, di]))
    expect flagged_for_rest(chair) == [["ann"], []] and minutes_left(chair) == 40 * 60
    if each(true, false) {
      agree(ann, morning, 15)
    } else {
      chair.send(Server.confirming.cancel(evening))
    }

    expect flagged_for_rest(chair) == [[], []]
  })
}

test "consent doesn't pass for having entered a schedule" {
  play(() => {
    (chair, ann) = kitchen_with_only_ann()
    set_limits(chair, 8)
    id = propose(chair, 9, "09:00", "18:00")
    agree(ann, id, 9)
    expect chair.send(Server.departments.list())[0].delegate?.updated_at is none
    expect chair.send(Server.review.of(id)).changes.map(it => it.name) == ["ann"]
  })
}

test "a withdrawal that races a confirmation either stops it or flags it" {
  play(() => {
    Committee { chair, ann, cy, .. } = committee_on_8_hour_shifts(longest_day: 14)
    id = nine_to_five(chair, 9)
    agree(cy, id, 32)
    confirmation = reviewed(chair, id, [ann, cy])
    replies = race([chair.new_call(confirmation), cy.new_call(Server.consent.withdraw(id))])
    expect replies[1].status() == 200
    if replies[0].status() == 200 {
      expect flagged_for_rest(chair) == [["cy"]]
    } else {
      expect replies[0].text_at("code") == "review_again" and flagged_for_rest(chair).is_empty()
    }
  })
}

test "two consents that race a longer shift each cover just what was shown" {
  play(() => {
    Committee { chair, bo, cy, .. } = committee_on_8_hour_shifts(longest_day: 13)
    id = nine_to_five(chair, 9)
    replies = race([
      bo.new_call(Server.consent.give(id, 14 * 60)),
      cy.new_call(Server.consent.give(id, 32 * 60)),
      cy.new_call(Server.schedule.add(shift(10, "07:00", "09:00"))),
    ])

    expect replies.all(reply => reply.status() == 200)
    expect chair.send(Server.review.of(id)).benches.flat_map(it => it.people()).map(it => it.rest)
      == [:enough, :consented, :short, :enough]
  })
}

// ## Through the page

fn notice(length: Str, ending: Str = "Your consent is needed to seat you.") -> Text {
  "Attending makes your day {length}, which leaves you short of rest. {ending}"
}

const consent_to_32 = "Consent to a day of 32 h for Tue, Mar 9, 9 AM – 5 PM"
const withdrawal = "Withdraw consent for Tue, Mar 9, 9 AM – 5 PM"

test "Cy consents, the chair reviews again, and only the overlap is charged" with test_tabs {
  play(() => {
    Committee { chair, cy, di, .. } = committee_on_8_hour_shifts(longest_day: 14)
    di.send(Server.schedule.add(away(9)))
    id = nine_to_five(chair, 9)
    (review, own) = (chair.open_tab("/dates/{id}"), cy.open_tab(each("/", "/dates/{id}")))
    expect review.count(css(".consent")) == 0 and di.open_tab("/").count(css(".consent")) == 0
    expect own.texts(css(".consent.warning p")) == [notice("32 h")]
    own.click(consent_to_32)
    expect own.texts(css(".consent:not(.warning) p"))
      == [notice("32 h", "You've consented to a day of 32 h.")]

    expect becomes_true(15s, () => review.is_disabled("Confirm this session"))
    expect review.is_visible(
      "cy changed their availability since you opened this. Check the seats again."
    )
    expect review.texts(css(".who .badge")) == ["Changed", "Short of rest", "Consented"]
    expect suggestions(chair) == ["ann and cy for 6"]
    review.click("I've reviewed it again")
    review.click("Confirm this session")
    expect minutes_left(chair) == (40 - 6) * 60

    expect copied_lines(open_request(chair)).join("\n") == """
      Please release these members from work for the bargaining session on Tuesday, March 9, 2027:

      - ann, Kitchen: 9 AM – 3 PM (6 h)

      That uses 6 h of the committee's paid allowance.

      Chair
      for the bargaining committee
      """
  })
}

test "a session is flagged just while Cy's consent doesn't cover the day" with test_tabs {
  set_time_limit(2m)
  play(() => {
    Committee { chair, ann, cy, di, .. } = committee_on_8_hour_shifts(longest_day: 14)
    di.send(Server.schedule.add(away(9)))
    id = nine_to_five(chair, 9)
    agree(cy, id, 32)
    chair.send(reviewed(chair, id, [ann, cy]))
    restart()
    expect flagged_for_rest(chair) == [[]]

    cy.send(Server.schedule.add(shift(10, "07:00", "09:00")))
    agree(cy, id, 32)
    (own, chairs) = (cy.open_tab("/sessions"), chair.open_tab("/sessions"))
    expect own.texts(css(".consent.warning p"))
      == [notice("34 h", "Your consent to 32 h doesn't cover that.")]
    expect own.texts(css(".consent button")) == ["Consent to a day of 34 h", "Withdraw consent"]
    expect chairs.texts(css(".alert"))
      == ["cy is short of rest, and hasn't consented. The chair needs to review this session."]
    expect not chairs.is_visible("Time-off request") and minutes_left(chair) == (40 - 6) * 60

    cy.send(Server.schedule.remove(Seen.of(cy.send(Server.schedule.mine())[1])))
    expect flagged_for_rest(chair) == [[]]
    own.click(withdrawal)
    expect flagged_for_rest(chair) == [["cy"]]

    own.close()
    chairs.close()
    wait(8 * 24h)
    later = signed_in("cy")
    expect later.open_tab("/sessions").count(css(".alert")) == 0
    for change in [Server.consent.give(id, 32 * 60), Server.consent.withdraw(id)] {
      expect later.send(change) fails e and e.message == "That time has already passed."
    }
  })
}

test "a press that's overtaken by a longer day only consents to what it showed" with test_tabs {
  play(() => {
    Committee { chair, cy, .. } = committee_on_8_hour_shifts(longest_day: 14)
    _ = nine_to_five(chair, 9)
    tab = cy.open_tab("/")
    tab.set_network(:late_request(2s))
    tab.click(consent_to_32)
    cy.send(Server.schedule.add(shift(10, "07:00", "09:00")))
    expect becomes_true(
      15s,
      () => tab.is_visible(notice("34 h", "Your consent to 32 h doesn't cover that.")),
    )
    expect suggestions(chair) == ["ann and di for 13"]
  })
}

test "any day over 48 hours reads the same, and one consent covers them all" with test_tabs {
  play(() => {
    Committee { chair, di, .. } = committee_on_8_hour_shifts(longest_day: 14)
    saved = copy di.send(Server.schedule.mine())[0]
    _ = di.send(
      Server.schedule.update(saved.id, Edit.of(saved.details, shift(1, "08:00", "06:00", :daily)))
    )
    (_, early) = (nine_to_five(chair, 9), propose(chair, 9, "07:00", "09:00"))
    tab = di.open_tab("/")
    expect tab.texts(css(".consent p")) == [notice("over 48 hours")]
    tab.click("Consent to a day of over 48 hours for Tue, Mar 9, 7 AM – 9 AM")
    set_limits(chair, 8, rest_hours: 12)
    expect chair.send(Server.review.of(early)).benches[1].alternate?.rest == :consented

    set_limits(chair, none)
    tab.reload()
    expect tab.texts(css(".consent p")) == ["You've consented to a day of over 48 hours."]
    tab.click("Withdraw consent for Tue, Mar 9, 7 AM – 9 AM")
    expect tab.count(css(".consent")) == 0
  })
}

// Returns each date's badge, and then what it shows for each department.
fn verdicts(member: TestClient) -> List<Text> {
  member.open_tab("/").texts(css(".blocked .verdict .badge, .blocked .seats span"))
}

fn on_map(chair: TestClient) -> finder.Outcome {
  chair.send(Server.finder.search(none, 8))[8].slots[2].outcome
}

test "a date that lacks only consent names who could give it, and the map marks it" with test_tabs {
  play(() => {
    Committee { chair, cy, di, .. } = committee_on_8_hour_shifts(longest_day: 14)
    di.send(Server.schedule.add(away(9)))
    tab = chair.open_tab("/find?hours=8")
    expect tab.is_visible("Needs consent") and on_map(chair) == :needs_consent
    tab.click("Tue, Mar 9, 9 AM – 5 PM, needs consent")
    tab.click("Add this date")
    expect verdicts(chair) == ["Needs consent", "ann", "cy could consent"]

    id = copy cy.send(Server.consent.mine())[0].date_id
    review = chair.open_tab("/dates/{id}")
    expect review.is_visible("It needs consent from someone who's short of rest.")
    expect review.is_visible("cy could consent") and not review.is_visible("Confirm this session")
    agree(cy, id, 32)
    expect verdicts(chair).is_empty() and on_map(chair) == :costs(360)
  })
}

test "a date has no quorum if both are away, with or without consent" with test_tabs {
  play(() => {
    Committee { chair, cy, di, .. } = committee_on_8_hour_shifts(longest_day: 14)
    id = nine_to_five(chair, 9)
    if each(true, false) { agree(cy, id, 32) }
    for person in [cy, di] { person.send(Server.schedule.add(away(9))) }
    expect verdicts(chair) == ["No quorum", "ann", "Nobody available"]
      and on_map(chair) == :no_quorum
  })
}

test "a date doesn't say that it needs consent if that wouldn't be enough" with test_tabs {
  play(() => {
    Committee { chair, ann, bo, di, .. } = committee_on_8_hour_shifts(longest_day: 14)
    chair.send(reviewed(chair, propose(chair, 10), [ann, di]))
    _ = [9, 10, 11].map(day => nine_to_five(chair, day))
    for person in [ann, bo] { person.send(Server.schedule.add(away(9))) }
    set_limits(chair, 8)
    tab = chair.open_tab("/")
    expect tab.texts(css(".verdict .badge"))
      == ["No quorum", "Overlaps a confirmed session", "Needs consent"]
    expect tab.texts(css(".seats span"))[4..]
      == ["ann or bo could consent", "cy or di could consent"]
  })
}
