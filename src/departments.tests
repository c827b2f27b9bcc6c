import test_tabs { css }
import server/scenarios { wait }
import ../share/schedules { away }
import ./account { signed_in }
import ./fixtures { add_department, kitchen_with_only_ann }
import ./main { play }
import ./people { id_of, invited }
import ./schedule

with scenarios

test "the chair adds, edits and removes a department" with test_tabs {
  play(() => {
    ((ann, ann_id), (_, bo_id)) = (invited("ann"), invited("bo"))
    tab = signed_in("chair").open_tab("/committee")
    tab.click("Add a department")
    tab.type("Name", "Kitchen")
    tab.type("Delegate", ann_id)
    tab.click("Save")
    expect tab.texts(css(".person strong")) == ["ann", "Vacant"]

    tab.click("Edit Kitchen")
    tab.type("Alternate", ann_id)
    tab.click("Save")
    expect tab.is_visible("The delegate can't be their own alternate.")
    tab.type("Alternate", bo_id)
    tab.click("Save")

    ann.send(Server.schedule.add(away(9)))
    wait(5m)
    anns_tab = ann.open_tab("/committee")
    expect anns_tab.texts(css(".person strong")) == ["ann", "bo"]
    expect anns_tab.texts(css(".person small"))
      == ["Delegate · updated 5 minutes ago", "Alternate · no schedule yet"]
    expect not anns_tab.is_visible("Edit Kitchen")

    tab.click("Remove Kitchen")
    tab.click("Remove")
    expect tab.is_visible("There are no departments yet.")
  })
}

test "nobody speaks for two departments, and no two have one name" {
  play(() => {
    (chair, (_, ann_id)) = (signed_in("chair"), invited("ann"))
    add_department(chair, "Kitchen", alternate_id: ann_id)
    expect add_department(chair, "Stores", delegate_id: ann_id) fails e
      and e.message == "ann already speaks for Kitchen."

    expect add_department(chair, "KITCHEN") fails e
      and e.message == "There's already a department with that name."
  })
}

test "someone who is disabled loses their post, and can't be given another" {
  play(() => {
    (chair, _) = kitchen_with_only_ann()
    ann_id = id_of(chair, "ann")
    chair.send(Server.people.set_disabled(ann_id, true))
    expect chair.send(Server.departments.list())[0].delegate is none
    for id in [ann_id, "a-stranger"] {
      expect add_department(chair, "Stores", delegate_id: id) fails e
        and e.message == "That person is no longer on the committee."
    }
  })
}

test "withdrawing an invitation vacates the post that was waiting" {
  play(() => {
    chair = signed_in("chair")
    chair.send(Server.people.invite("ann", "ann@example.com", :member))
    delegate_id = copy chair.send(Server.people.list()).filter(it => it.is_invited)[0].id
    add_department(chair, "Kitchen", delegate_id: delegate_id)
    chair.send(Server.people.withdraw(delegate_id))
    expect chair.send(Server.departments.list())[0].delegate is none
  })
}
