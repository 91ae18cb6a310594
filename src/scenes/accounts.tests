// Signing up, leaving, and who is on the staff.
import tasks
import server/scenarios { as_user, day, kill, move_clock, start, wait }
import ../main { with_server }
import ../samples { hourly, old_server, record_of }
import ./steps { join_as, log_in, noon, rehearse, sign_up, store, try_store }

test "only an admin appoints and dismisses staff" with scenarios {
  with_server(() => {
    (boss, sam, ann) = (log_in("boss"), sign_up("sam"), sign_up("ann"))
    expect ann.put("/staff/ann", "").status() == 403
    expect boss.put("/staff/nobody", "").status() == 404
    expect boss.put("/staff/sam", "").status() == 204
    expect sam.put("/retirements/192.0.2.1", noon).status() == 201
    expect sam.put("/staff/ann", "").status() == 403

    expect boss.delete("/staff/sam").status() == 204
    expect sam.put("/retirements/192.0.2.1", noon).status() == 403
  })
}

test "the only admin can't leave, but staff can" with scenarios {
  with_server(() => {
    (boss, sam) = (log_in("boss"), sign_up("sam"))
    refused = boss.delete("/me")
    expect refused.status() == 409 and refused.text_at("error") == "last_admin"
    expect boss.put("/staff/sam", "").status() == 204
    expect boss.delete("/me").status() == 409
    expect sam.delete("/me").status() == 204
  })
}

fn restart_with_admin(name: Str) {
  kill()
  start(["ADMIN_NAME={name}", "ADMIN_PASSWORD={name} password"])
}

test "if everyone leaves at once, just one admin stays, and can still choose staff" with scenarios {
  more_admins = each(0..3)
  with_server(() => {
    names = ["boss", "al", "bea", "sam"]
    for name in names[1..1 + more_admins] { restart_with_admin(name) }
    people = List.filled_by(names.size, i => {
      if i <= more_admins { log_in(names[i]) } else { sign_up(names[i]) }
    })

    expect people[0].put("/staff/sam", "").status() == 204
    statuses =
      simulate(only: [], () => tasks.map_index(people.size, i => people[i].delete("/me").status()))
    expect statuses.sorted() == [204, 204, 204, 409]

    stayed = people[statuses.find(409) else panic("one was refused")]
    _ = sign_up("cy")
    expect stayed.put("/staff/cy", "").status() == 204
  })
}

test "a customer who leaves loses their domain, and its records stay" with scenarios {
  with_server(() => {
    (boss, ann) = (log_in("boss"), sign_up("ann"))
    store(boss, "ann.test", "ann", [hourly("www.ann.test", old_server)])
    expect ann.delete("/me").status() == 204
    wait(1m)
    expect ann.get("/domains/ann.test").status() == 401
    expect join_as("ann").status() == 409
    kept = boss.get("/domains/ann.test")
    expect kept.int_at("records.size") == 1 and not kept.contains("owner")
  })
}

test "nobody can sign up under a closed account's name, even after a crash" with scenarios {
  with_server(() => {
    (boss, ann) = (log_in("boss"), sign_up("ann"))
    www = record_of("www.a.test", 60, "192.0.2.2")
    store(boss, "a.test", "ann", [www])
    expect ann.delete("/me").status() == 204

    kill()
    start([])
    for name in ["ann", "ANN"] {
      refused = join_as(name)
      expect refused.status() == 409 and refused.text_at("error") == "taken"
    }

    expect join_as("anna").status() == 200
    given = try_store(boss, "a.test", "ann", [www])
    expect given.status() == 400 and given.text_at("field") == "owner"
    kept = boss.get("/domains/a.test")
    expect kept.int_at("records.size") == 1 and not kept.contains("owner")
  })
}

test "a new admin can't have a closed account's name either" with scenarios {
  with_server(() => {
    expect sign_up("ann").delete("/me").status() == 204
    restart_with_admin("Ann")
    expect try_store(log_in("boss"), "a.test", "ann", []).status() == 400
  })
}

// Each row has three ways to write one letter, or what might be taken for it.
const spellings: [[Str; 3]; 5] = [
  ["a", "A", "á"],
  ["é", "É", "e\u{301}"],
  ["σ", "Σ", "ς"],
  ["ß", "ẞ", "ss"],
  ["i", "I", "İ"],
]

test "a closed account keeps just the names that it had while it was open" with scenarios {
  set_time_limit(120s)
  ways = spellings[each(0..5)]
  (first, second) = (ways[each(0..3)], ways[each(0..3)])
  with_server(() => {
    expect join_as("open-{first}").status() == 200
    expect as_user("leaver").with_login(join_as("closed-{first}")).delete("/me").status() == 204
    move_clock(day * 4000)

    (in_use, closed) = (join_as("open-{second}"), join_as("closed-{second}"))
    expect closed.status() == in_use.status()
    if in_use.status() != 200 { expect closed.body == in_use.body }
  })
}

test "whatever fails, a name is never free while its account is being closed" with scenarios {
  with_server(() => {
    ann = sign_up("ann")
    replies = simulate(() => tasks.map_index(2, i => {
      if i == 0 { ann.delete("/me") } else { join_as("Ann") }
    }))

    expect replies[1].end is not :status(200)
    expect join_as("ann").status() == 409
  })
}

test "a session that has ended can't open a domain" with scenarios {
  with_server(() => {
    (boss, ann) = (log_in("boss"), sign_up("ann"))
    store(boss, "ann.test", "ann", [hourly("www.ann.test", old_server)])
    expect rehearse(ann, :domain("ann.test")).status() == 200
    _ = ann.post("/logout", "")
    expect rehearse(ann, :domain("ann.test")).status() == 401
    expect ann.get("/domains/ann.test").status() == 401
  })
}

test "an old session needs the password to delete the account" with scenarios {
  with_server(() => {
    ann = sign_up("ann")
    wait(day)
    expect ann.delete("/me").status() == 403
    expect ann.call("DELETE", "/me", `{"password":"ann password"}`).status() == 204
  })
}
