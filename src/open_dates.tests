// Which reason each call gives for a date that's no longer open, where several apply.
import calls { Edit, ExportCall }
import test_tabs { css }
import server/scenarios { TestClient, wait }
import ./confirming
import ./consent
import ./dates
import ./fixtures {
  Committee, change_of_times, committee_on_8_hour_shifts, nine_to_five, propose, removal, reviewed,
}
import ./main { play }
import ./review
import ./sessions

with scenarios

// Returns why the call is refused, if it is.
fn reason_for<T: Owned>(sender: TestClient, call: ExportCall<T>) -> Text? {
  _ = sender.send(call) catch refusal { return refusal.message }
  none
}

// Tries confirming it, changing its times and canceling it.
fn reasons_for_deciding(chair: TestClient, id: Str, attendees: [TestClient]) -> List<Text?> {
  [
    reason_for(chair, reviewed(chair, id, attendees)),
    reason_for(chair, change_of_times(chair, id, "14:00", "15:00")),
    reason_for(chair, Server.confirming.cancel(id)),
  ]
}

fn check_place_and_consent_refused(chair: TestClient, member: TestClient, id: Str, reason: Str) {
  expect reason_for(chair, Server.dates.set_place(id, Edit.of("", "Room 4"))) == reason
  expect reason_for(member, Server.consent.give(id, 32 * 60)) == reason
  expect reason_for(member, Server.consent.withdraw(id)) == reason
}

test "once three dates have started together, each call gives its own reason first" {
  play(() => {
    Committee { chair, ann, cy, .. } = committee_on_8_hour_shifts()
    (canceled, held) = (propose(chair, 1, "10:00", "11:00"), propose(chair, 1, "10:00", "12:00"))
    proposed = propose(chair, 1, "10:00", "13:00")
    chair.send(reviewed(chair, canceled, [ann, cy]))
    chair.send(Server.confirming.cancel(canceled))
    chair.send(reviewed(chair, held, [ann, cy]))
    wait(61m)
    before = (chair.send(Server.sessions.list()), chair.send(Server.review.of(canceled)))

    expect reasons_for_deciding(chair, proposed, [ann, cy]) == [
      "It overlaps a confirmed session.",
      "It has started, so its times can't be changed.",
      "That session hasn't been confirmed.",
    ]

    expect reasons_for_deciding(chair, canceled, [ann, cy])
      == ["That session has been canceled.", "That session has been canceled.", none]
    expect reasons_for_deciding(chair, held, [ann, cy]) == [
      "That time has already passed.",
      "It has started, so its times can't be changed.",
      "That session has started, so it can't be canceled.",
    ]

    for id in [proposed, canceled, held] {
      check_place_and_consent_refused(chair, cy, id, "That time has already passed.")
    }

    expect (chair.send(Server.sessions.list()), chair.send(Server.review.of(canceled))) == before
  })
}

test "a date that has been removed can only be removed again" with test_tabs {
  play(() => {
    Committee { chair, ann, cy, .. } = committee_on_8_hour_shifts()
    id = nine_to_five(chair, 9)
    (confirmation, removing) = (reviewed(chair, id, [ann, cy]), removal(chair, id))
    change = change_of_times(chair, id, "11:00", "17:00")
    for _ in 0..2 { chair.send(removing) }

    reason = "That date has been removed."
    expect reason_for(chair, confirmation) == reason and reason_for(chair, change) == reason
    expect reason_for(chair, Server.confirming.cancel(id)) == reason
    check_place_and_consent_refused(chair, cy, id, reason)
    expect ann.open_tab("/dates/{id}").texts(css("h1, main a"))
      == [reason, "Go to the proposed dates"]
  })
}
