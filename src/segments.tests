import keys
import server/scenarios
import ./scenes { admin, is_refused, with_server }

with scenarios, Keys, KeyChecks = scenes.test_keys()

test "a member sees only its own segments, and who else owns them" {
  with_server(() => {
    cable = scenes.set_up_cable()
    expect admin().get("/segments").int_at("items.size") == 2
    expect cable.al.client.get("/segments").json_at("items")
      == `[{"id":1,"name":"trunk","kind":"cable"}]`
    expect cable.al.client.get("/segments/{cable.station}").status() == 404

    station = cable.bo.client.get("/segments/{cable.station}")
    expect station.text_at("kind") == "landing_station" and station.int_at("shares.size") == 2
    expect station.json_at("shares.1") == `{"member_id":4,"name":"di","percent":75.000000}`
  })
}

test "a segment's shares are each positive, are held by known members and make 100%" {
  with_server(() => {
    (al, bo) = (scenes.add_member("al").id, scenes.add_member("bo").id)
    short = scenes.post_segment("a", [(al, 50), (bo, 49.999999)])
    expect is_refused(short, 400, "shares_not_whole")
    expect is_refused(scenes.post_segment("a", [(al, 50), (al, 50)]), 400, "repeated_member")
    expect scenes.post_segment("a", [(al, 100), (bo, 0)]).status() == 400
    expect scenes.post_segment("a", [(al, 101), (bo, -1)]).status() == 400
    expect scenes.post_segment("a", []).status() == 400
    expect scenes.post_segment("a", [(al, 50), (99, 50)]).status() == 404
    expect scenes.post_segment("a", [(al, 100)]).status() == 201
    expect is_refused(scenes.post_segment("a", [(bo, 100)]), 409, "name_taken")
  })
}
