import keys
import server/scenarios { anonymous }
import ./scenes { admin, is_refused, with_server }

with scenarios, Keys, keys.KeyChecks = scenes.test_keys()

test "only the administrator hands out tokens, and a new token ends the last one" {
  with_server(() => {
    al = scenes.add_member("al")
    expect al.client.get("/members").status() == 200
    expect anonymous().get("/members").status() == 401
    expect al.client.post("/members/{al.id}/token", "").status() == 403
    expect admin().post("/members/99/token", "").status() == 404
    expect admin().post("/members/{al.id}/token", "").status() == 201
    expect al.client.get("/members").status() == 401
  })
}

test "the administrator sees every member, and a member only itself" {
  with_server(() => {
    (_, bo) = (scenes.add_member("al"), scenes.add_member("bo"))
    expect admin().get("/members").int_at("items.size") == 2
    expect bo.client.get("/members").json_at("items") == `[{"id":2,"name":"bo","credit":0.00}]`
  })
}

test "a list has 100 items to a page, or as many as its `limit`" {
  with_server(() => {
    for n in 1..=101 {
      expect admin().post("/members", "\{\"name\":\"m{n}\"}").status() == 201
    }

    first = admin().get("/members")
    expect first.int_at("items.size") == 100

    second = admin().get("/members?after={first.text_at("next")}")
    expect second.body == `{"items":[{"id":101,"name":"m101","credit":0.00}]}`
    expect admin().get("/members?limit=2").int_at("items.size") == 2
  })
}

test "a name is used once" {
  with_server(() => {
    _ = scenes.add_member("al")
    expect is_refused(admin().post("/members", `{"name":"al"}`), 409, "name_taken")
    expect admin().post("/members", `{"name":"al "}`).status() == 400
    expect admin().post("/members", `{"name":""}`).status() == 400
  })
}
