import server/scenarios
import /src/testing/samples { define_milk, strict_profile }
import /src/testing/scenes { hire, with_server }

with scenarios

test "a manager saves and deletes a profile, and a picker can only read it" {
  with_server(() => {
    (meg, pat) = (hire("meg", "manager"), hire("pat", "picker"))
    define_milk(meg)
    expect pat.get("/categories/milk").text_at("attributes.source") == "must_match"
    expect pat.get("/categories").text_at("items.0.id") == "milk"
    expect pat.put("/categories/milk", strict_profile).status() == 403
    expect pat.delete("/categories/milk").status() == 403

    expect meg.delete("/categories/milk").status() == 204
    expect meg.delete("/categories/milk").status() == 404
    expect pat.get("/categories/milk").status() == 404
  })
}

test "a profile that makes no sense is refused" {
  with_server(() => {
    meg = hire("meg", "manager")
    define_milk(meg)
    for (good, bad, field) in [
      (`"fat"`, `"sugar"`, "attributes.sugar"),
      (`"must_match"`, `{"may_only_improve":"higher"}`, "attributes.source"),
      (`"must_match"`, `{"may_only_improve":{"worst_to_best":["yak"]}}`, "attributes.source"),
      (`"higher"`, `{"worst_to_best":["cow"]}`, "attributes.organic"),
      (`"min":90`, `"min":126`, "amount_percent"),
    ] {
      refused = meg.put("/categories/milk", strict_profile.replace(good, bad))
      expect refused.status() == 400 and refused.text_at("field") == field
    }

    // A second rule for an attribute mustn't silently replace the first.
    expect meg.put("/categories/milk", strict_profile.replace(`"fat"`, `"source"`)).status() == 400

    graded = strict_profile.replace(
      `"must_match"`,
      `{"may_only_improve":{"worst_to_best":["cow","goat"]}}`,
    )
    expect meg.put("/categories/milk", graded).status() == 200
  })
}
