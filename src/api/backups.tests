import tasks
import server/scenarios { Reply, anonymous, kill, start }
import /src/testing/bodies { ProductBody, profile }
import /src/testing/dairy { busy_dairy_counts, carton, fat_profile, no_nuts, open_busy_dairy }
import /src/testing/replies { offered, refusal }
import /src/testing/scenes { log_in, with_old_data, with_server }
import /src/testing/shop { name_backup, remove_backup, Shop }

with scenarios

fn Shop.ann_names(self, backup: Str) -> Reply { name_backup(@ann.client, "a", "whole", backup) }
fn Shop.ann_removes(self) -> Reply { remove_backup(@ann.client, "a", "whole") }

test "a customer names, replaces and removes a backup, which reserves nothing" {
  with_server(() => {
    shop = open_busy_dairy()
    (placed, other) = (shop.pat.get("/orders/a"), shop.pat.get("/orders/b"))
    for backup in ["light", "farm"] {
      named = shop.ann_names(backup)
      expect named.status() == 200
      expect named.body
        == placed.body.replace(`"quantity":2`, "\"quantity\":2,\"backup\":\"{backup}\"")

      kill()
      start([])
      expect shop.pat.get("/orders/a").body == named.body
      expect shop.place("a", shop.ann, `{"whole":2}`).body == named.body
      expect shop.pat.get("/orders/b").body == other.body and shop.counts() == busy_dairy_counts
    }

    for _ in 0..2 {
      removed = shop.ann_removes()
      expect removed.status() == 200 and removed.body == placed.body
    }
  })
}

test "only the order's customer sets or removes a backup, even if they're staff" {
  with_server(() => {
    shop = open_busy_dairy()
    named = shop.ann_names("light")
    for (client, status) in [
      (shop.bob.client, 404),
      (shop.pat, 403),
      (shop.mo, 403),
      (log_in("root"), 403),
      (anonymous(), 401),
    ] {
      for (line, backup) in [("whole", "farm"), ("whole", "whole"), ("farm", "nope")] {
        expect name_backup(client, "a", line, backup).status() == status
        expect remove_backup(client, "a", line).status() == status
      }
    }

    unknown = remove_backup(shop.bob.client, "c", "whole")
    expect remove_backup(shop.bob.client, "a", "whole").body == unknown.body
    expect remove_backup(shop.pat, "c", "whole").status() == 404
    expect shop.pat.get("/orders/a").body == named.body

    cy = scenes.sign_up("cy")
    expect log_in("root").put("/members/{cy.id}/role", `{"role":"picker"}`).status() == 204
    expect shop.place("c", cy, `{"whole":1}`).status() == 200
    expect name_backup(cy.client, "c", "whole", "farm").text_at("lines.0.backup") == "farm"
    expect remove_backup(cy.client, "c", "whole").status() == 200
  })
}

test "a backup needs a known order, line and product, other than the line's own" {
  with_server(() => {
    shop = open_busy_dairy()
    (ann, named) = (shop.ann.client, shop.ann_names("light"))
    expect shop.ann_names("whole").status() == 400
    expect shop.ann_names("nope").status() == 404 and shop.ann_names("Whole").status() == 404
    expect ann.put("/orders/a/lines/whole/backup", `{}`).status() == 400
    for (id, line) in [("a", "farm"), ("c", "whole")] {
      expect name_backup(ann, id, line, "small").status() == 404
      expect remove_backup(ann, id, line).status() == 404
    }

    expect shop.pat.get("/orders/a").body == named.body
  })
}

test "a backup and a record leave each other alone, and a finished order keeps both" {
  with_server(() => {
    shop = open_busy_dairy()
    expect shop.ann_names("farm").status() == 200
    recorded = shop.record("a", "whole", 1, `{"farm":1}`)
    expect recorded.int_at("total_cents") == 440 and recorded.text_at("lines.0.backup") == "farm"
    expect not recorded.contains("is_backup")
    for _ in 0..2 {
      expect shop.ann_removes().body == recorded.body.replace(`"backup":"farm",`, "")
      expect shop.counts() == "0 farm, 5 light, 2 small, 1 whole"
    }

    // It doesn't bind the picker, or keep its product in the catalog.
    expect shop.ann_names("light").status() == 200
    expect shop.record("a", "whole", 1, `{"small":2}`).int_at("total_cents") == 420
    expect shop.mo.delete("/products/light").status() == 204
    expect shop.pat.get("/orders/a").text_at("lines.0.backup") == "light"

    finished = shop.finish("a")
    expect finished.text_at("lines.0.backup") == "light"
    for reply in [shop.ann_names("farm"), shop.ann_names("nope"), shop.ann_removes()] {
      expect refusal(reply) == "409 finished"
    }

    expect remove_backup(shop.bob.client, "a", "whole").status() == 404
    expect shop.pat.get("/orders/a").body == finished.body
  })
}

fn Shop.asking(self, body: Str = `{"found":1}`) -> Reply { @ask("a", "whole", body) }

test "the backup comes first, explained as any other, and counts toward the limit" {
  with_server(() => {
    shop = open_busy_dairy()
    usual = shop.asking()
    expect offered(usual) == ["2 small", "1 farm", "1 light"] and not usual.contains("is_backup")
    expect List.filled_by(3, i => usual.json_at("suggestions.{i}.closeness_percent"))
      == ["100.0", "87.5", "40.0"]

    expect shop.ann_names("light").status() == 200
    for _ in 0..2 {
      reply = shop.asking()
      expect offered(reply) == ["backup: 1 light", "2 small", "1 farm"]
      expect reply.body.count("is_backup") == 1
      expect reply.json_at("suggestions.0").replace(`,"is_backup":true`, "")
        == usual.json_at("suggestions.2")
      expect reply.int_at("suggestions.0.price_cents") == 200
      expect reply.text_at("suggestions.0.explanation.0") == "Light: fat is 1.4 % instead of 3.5 %."

      expect offered(shop.asking(`{"found":1,"limit":1}`)) == ["backup: 1 light"]
      expect offered(shop.asking(`{"found":1,"limit":2}`)) == ["backup: 1 light", "2 small"]
      expect offered(shop.asking(`{"found":0}`)) == ["backup: 2 light", "2 small + 1 farm"]
      kill()
      start([])
    }
  })
}

test "a backup changes no other line's list, nor the store's" {
  with_server(() => {
    shop = open_busy_dairy()
    expect shop.place("c", shop.ann, `{"farm":1,"whole":1}`).status() == 200
    (usual, for_farm) = (shop.asking().body, shop.ask("c", "farm").body)
    expect shop.ann_names("light").status() == 200
    expect shop.ask("b", "whole", `{"found":1}`).body == usual
      and shop.ask("c", "whole").body == usual

    expect name_backup(shop.ann.client, "c", "whole", "light").status() == 200
    expect shop.ask("c", "farm").body == for_farm and for_farm.contains("light")
    expect shop.ask_store("whole").body == usual
  })
}

test "a backup is listed while there's enough of it, counting the line's own packs" {
  with_server(() => {
    shop = open_busy_dairy()
    usual = shop.asking().body
    expect shop.ann_names("farm").status() == 200
    expect offered(shop.asking(`{"found":0}`)) == ["2 small + 1 farm", "2 light"]
    expect offered(shop.asking()) == ["backup: 1 farm", "2 small", "1 light"]

    expect shop.record("a", "whole", 1, `{"farm":1}`).status() == 200
    expect offered(shop.asking()) == ["backup: 1 farm", "2 small", "1 light"]
    expect name_backup(shop.bob.client, "b", "whole", "farm").status() == 200
    expect offered(shop.ask("b", "whole", `{"found":1}`)) == ["2 small", "1 light"]
    expect shop.ann_removes().status() == 200 and shop.asking().body == usual
  })
}

test "a backup that's short of packs is first, for as long as its amount is within range" {
  with_server(() => {
    shop = open_busy_dairy()
    expect shop.place("c", shop.ann, `{"whole":10}`).status() == 200
    expect name_backup(shop.ann.client, "c", "whole", "light").status() == 200
    shop.count(`{"light":9,"small":20,"farm":0}`)
    expect offered(shop.ask("c", "whole", `{"found":0}`)) == ["backup: 9 light", "20 small"]
    shop.count(`{"light":8}`)
    expect offered(shop.ask("c", "whole", `{"found":0}`)) == ["20 small"]
  })
}

test "a backup is judged in the category that the ordered product is in now" {
  with_server(() => {
    shop = open_busy_dairy()
    expect shop.ann_names("light").status() == 200
    shop.save("whole", dairy.whole.in_category("plant"))
    alone = shop.asking()
    expect offered(alone).is_empty() and alone.json_at("ruled_out") == `{}`
    expect refusal(shop.record("a", "whole", 1, `{"light":1}`)) == "409 not_allowed"

    shop.save("light", dairy.light.in_category("plant"))
    expect offered(shop.asking()) == ["backup: 1 light"]
    expect shop.record("a", "whole", 1, `{"light":1}`).int_at("total_cents") == 400
    expect shop.finish("a").status() == 200
  })
}

test "a mix that contains the backup keeps its place" {
  with_server(() => {
    shop = open_busy_dairy()
    shop.save("short", carton("Short", 900, 180, 3.5))
    shop.save("sip", carton("Sip", 100, 20, 3.5))
    shop.count(`{"short":1,"sip":1}`)
    expect shop.ann_names("short").status() == 200
    expect offered(shop.asking())
      == ["backup: 1 short", "2 small", "1 short + 1 sip", "1 farm", "1 light"]
  })
}

test "a deleted backup isn't listed, until its SKU is back in stock" {
  with_server(() => {
    shop = open_busy_dairy()
    expect shop.ann_names("light").status() == 200
    expect shop.record("a", "whole", 1, `{"small":2}`).status() == 200
    expect shop.mo.delete("/products/light").status() == 204
    expect offered(shop.asking()) == ["2 small", "1 farm"]

    shop.save("light", dairy.light)
    expect offered(shop.asking()) == ["2 small", "1 farm"]
    shop.count(`{"light":1}`)
    expect offered(shop.asking()) == ["backup: 1 light", "2 small", "1 farm"]
  })
}

test "a backup that breaks a rule of a suggestion is saved, but isn't offered" {
  with_server(() => {
    shop = open_busy_dairy()
    expect shop.mo.put("/categories/cream", fat_profile).status() == 200
    for changed in [
      dairy.light.with_value("nuts", true),
      dairy.light.without_value("nuts"),
      dairy.light.in_category("cream"),
      ProductBody { ..dairy.light, unit: "g" },
      carton("Large", 1_251, 200, 1.4),
      carton("Dear", 1_000, 261, 1.4),
      carton("Tiny", 100, 20, 1.4),
    ] {
      shop.save("light", changed)
      shop.count(`{"light":50}`)
      expect shop.ann_removes().status() == 200
      usual = shop.asking().body
      expect shop.ann_names("light").status() == 200 and shop.asking().body == usual
    }

    // The restrictions and the profile count as they are when the picker asks.
    shop.save("light", dairy.light)
    expect offered(shop.asking())[0] == "backup: 1 light"
    shop.restrict_ann([`{"attribute":"fat","must":{"be_at_least":2}}`])
    expect offered(shop.asking()) == ["2 small", "1 farm"]

    shop.restrict_ann([no_nuts])
    for rule in [`"must_match"`, `{"may_only_improve":"higher"}`] {
      expect shop.mo.put("/categories/milk", profile("Milk", "\{\"fat\":{rule}}")).status() == 200
      expect not shop.asking().contains("light")
    }
  })
}

test "a backup that's named as its line is recorded loses neither" {
  with_server(() => {
    shop = open_busy_dairy()
    replies = simulate(only: [], () => tasks.map_index(2, i => {
      if i == 0 { shop.ann_names("light") } else { shop.record("a", "whole", 1, `{"farm":1}`) }
    }))

    order = shop.pat.get("/orders/a")
    expect replies.map(it => it.status()) == [200, 200]
    expect order.text_at("lines.0.backup") == "light" and order.int_at("total_cents") == 440
  })
}

test "a backup that's named as its order is finished is either in time or refused" {
  with_server(() => {
    shop = open_busy_dairy()
    expect shop.record("a", "whole", 2).status() == 200
    replies = simulate(only: [], () => tasks.map_index(2, i => {
      if i == 0 { shop.ann_names("light") } else { shop.finish("a") }
    }))

    expect replies[0].status() == if replies[1].contains("backup") { 200 } else { 409 }
    expect shop.pat.get("/orders/a").body == replies[1].body
  })
}

// The last build without backups wrote these files. Ann has `a`, which is partly picked, and `b`,
// which is finished.
const old_data = embed "../../test/before-backups/"

test "older orders open with no backups" {
  with_old_data(old_data, () => {
    root = log_in("root")
    (a, b) = (root.get("/orders/a"), root.get("/orders/b"))
    expect a.json_at("lines.0") == `{"sku":"farm","name":"Farm","quantity":1}`
    expect a.text_at("lines.1.substitute.picks.0.sku") == "farm" and not a.body.contains("backup")
    expect b.json_at("lines")
      == `[{"sku":"whole","name":"Whole","quantity":1,"found":1,"price_cents":200}]`

    expect root.put("/orders/a/lines/farm", `{"found":1}`).status() == 200
    expect root.post("/orders/a/finish", "").int_at("total_cents") == 680
  })
}
