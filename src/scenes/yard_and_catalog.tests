// Staff describe the yard and its items, and close containers.
import tasks
import server/scenarios { anonymous }
import ../main { with_server }
import ../samples
import ./clients { log_in, restart_after_power_loss, sign_up }
import ./staff { close, hire, open_yard, reopen }

test "a manager describes the yard, and is told of a mistake" with scenarios {
  with_server(() => {
    manager = log_in("max")
    expect manager.put("/yard", samples.layout_json).status() == 204
    expect sign_up("ann").put("/yard", samples.layout_json).status() == 403
    expect anonymous().put("/yard", samples.layout_json).status() == 401

    refused = manager.put("/yard", samples.layout_json.replace(`"to": "out"`, `"to": "moon"`))
    expect refused.status() == 400 and refused.text_at("field") == "lanes[5].to"
  })
}

test "a container stays closed through a crash and a new layout, until it's reopened"
    with scenarios {
  with_server(() => {
    expect anonymous().get("/yard").status() == 404
    (_, otto) = (open_yard(), hire("otto"))
    for _ in 0..2 { expect close(otto, "metal").status() == 204 }
    expect close(otto, "moon").status() == 404

    restart_after_power_loss()
    expect log_in("max").put("/yard", samples.layout_json).status() == 204
    expect anonymous().get("/yard").json_at("closed") == `["metal"]`
    expect reopen(otto, "metal").status() == 204
    expect anonymous().get("/yard").json_at("closed") == "[]"
  })
}

test "a resident hears at once that a container has closed" with scenarios {
  with_server(() => {
    (_, otto) = (open_yard(), hire("otto"))
    events = sign_up("ann").stream("/yard/events")
    expect events.next(1s).contains("changed") and events.read_for(3s).is_empty()
    expect close(otto, "metal").status() == 204
    expect events.next(1s).contains("changed")
  })
}

test "staff who act at the same time don't undo each other's work" with scenarios {
  with_server(() => {
    (manager, otto) = (open_yard(), hire("otto"))
    _ = simulate(
      only: [],
      () => tasks.all(
        () => close(otto, "metal"),
        () => close(manager, "glass"),
        () => manager.put("/yard", samples.layout_json),
      ),
    )
    expect anonymous().get("/yard").int_at("closed.size") == 2
  })
}

test "anyone reads the catalog, and a manager edits it" with scenarios {
  with_server(() => {
    (manager, otto) = (open_yard(), hire("otto"))
    first_page = anonymous().get("/catalog?limit=1")
    expect first_page.json_at("kinds") == `[{"id":"lamp","name":"Old lamp"}]`
    expect anonymous().get("/catalog?from={first_page.text_at("next")}").text_at("kinds.0.id")
      == "toy"
    expect samples.description(anonymous().get("/catalog/lamp").body) == samples.lamp()

    refused = manager.put("/catalog/toy", samples.toy_json.replace(`"yes"`, `"unsure"`))
    expect refused.status() == 400
    expect refused.text_at("field") == "parts[1].questions[0].choices[0].id"
    expect otto.delete("/catalog/toy").status() == 403
    expect manager.delete("/catalog/toy").status() == 204
    expect manager.delete("/catalog/toy").status() == 404
    expect anonymous().get("/catalog/toy").status() == 404
  })
}
