import json
import tasks
import server/scenarios
import /src/testing/bodies { ProductBody }
import /src/testing/dairy { carton, old_busy_dairy, open_busy_dairy }
import /src/testing/replies { refusal }
import /src/testing/samples { define_milk, whole_milk }
import /src/testing/scenes { hire, log_in, with_old_data, with_server }

with scenarios

test "a manager saves and deletes a product, and a picker can only read it" {
  with_server(() => {
    (meg, pat) = (hire("meg", "manager"), hire("pat", "picker"))
    define_milk(meg)
    expect pat.put("/products/whole-1l", whole_milk.json()).status() == 403
    expect meg.put("/products/whole-1l", whole_milk.json()).status() == 200
    expect pat.get("/products/whole-1l").json_at("attributes")
      == `{"source":"cow","organic":false,"lactose":true,"fat":3.500}`
    expect pat.get("/categories/milk/products").text_at("items.0.sku") == "whole-1l"
    expect pat.get("/categories/tea/products").status() == 404

    expect meg.delete("/categories/milk").status() == 409
    expect pat.delete("/products/whole-1l").status() == 403
    expect meg.delete("/products/whole-1l").status() == 204
    expect pat.get("/products/whole-1l").status() == 404
  })
}

// A ProductBody's price is always whole, so this one is written out.
const priced_with_a_fraction = `{"name":"Milk","category":"milk","amount":1000,"unit":"ml",`
  + `"price_cents":1.99,"attributes":{}}`

test "a product with bad data is refused" {
  with_server(() => {
    meg = hire("meg", "manager")
    define_milk(meg)
    for (body, field) in [
      (whole_milk.in_category("tea").json(), "category"),
      (whole_milk.with_value("sugar", 3.5).json(), "attributes.sugar"),
      (whole_milk.with_value("source", "yak").json(), "attributes.source"),
      (whole_milk.with_value("lactose", "yes").json(), "attributes.lactose"),
      (whole_milk.with_value("lactose", json.Tree.null).json(), "attributes.lactose"),
      (whole_milk.with_value("fat", -1).json(), "attributes.fat"),
      (whole_milk.with_value("fat", 3.5001).json(), "attributes.fat"),
      (ProductBody { ..whole_milk, amount: 0 }.json(), "amount"),
      (priced_with_a_fraction, "price_cents"),
    ] {
      refused = meg.put("/products/whole-1l", body)
      expect refused.status() == 400 and refused.text_at("field") == field
    }
  })
}

test "a category can't be deleted just as it gets a product" {
  with_server(() => {
    meg = hire("meg", "manager")
    define_milk(meg)
    statuses = simulate(only: [], () => tasks.map_index(2, i => {
      if i == 0 {
        meg.put("/products/whole-1l", whole_milk.json())
      } else {
        meg.delete("/categories/milk")
      }
    })).map(reply => reply.status())

    expect statuses == [200, 409] or statuses == [400, 204]
  })
}

test "a new SKU can't differ only in case from one in the catalog" {
  with_server(() => {
    mo = open_busy_dairy().mo
    (small, corrected) = (mo.get("/products/small"), dairy.small.with_value("nuts", true))
    for body in [corrected, corrected.in_category("plant")] {
      refused = mo.put("/products/SMALL", body.json())
      expect refusal(refused) == "409 sku_taken" and refused.text_at("message").contains("small")
    }

    expect mo.get("/products/SMALL").status() == 404
    expect mo.get("/products/small").body == small.body
    expect mo.delete("/products/SMALL").status() == 404

    expect mo.delete("/products/small").status() == 204
    expect mo.put("/products/SMALL", corrected.json()).status() == 200
    expect mo.put("/products/small", corrected.json()).text_at("message").contains("SMALL")
  })
}

test "a save is refused for its body, then its tag, then the catalog, and then its SKU" {
  with_server(() => {
    (mo, path) = (open_busy_dairy().mo, "/products/SMALL")
    (outdated, in_tea) = (mo.with_header("if-match", `"old"`), dairy.small.in_category("tea"))
    unreadable = outdated.put(path, ProductBody { ..in_tea, amount: 0 }.json())
    expect unreadable.status() == 400 and unreadable.text_at("field") == "amount"
    expect outdated.put(path, in_tea.json()).status() == 412

    unfit = mo.put(path, in_tea.json())
    expect unfit.status() == 400 and unfit.text_at("field") == "category"
    expect refusal(mo.put(path, dairy.small.json())) == "409 sku_taken"
  })
}

test "older SKUs that differ only in case can be saved or deleted, but not joined by another" {
  with_old_data(old_busy_dairy, () => {
    (root, small) = (log_in("root"), ProductBody { ..dairy.small, price_cents: 115 }.json())
    for sku in ["small", "SMALL"] { expect root.put("/products/{sku}", small).status() == 200 }
    refused = root.put("/products/Small", small)
    expect refusal(refused) == "409 sku_taken"
    expect ["small", "SMALL"].all(sku => refused.text_at("message").contains(sku))

    expect root.delete("/products/SMALL").status() == 204
    expect refusal(root.put("/products/SMALL", small)) == "409 sku_taken"
    expect root.get("/products/small").int_at("price_cents") == 115
  })
}

test "of two new SKUs that differ only in case and arrive together, one is saved" {
  with_server(() => {
    (mo, skus) = (open_busy_dairy().mo, ["oat", "Oat"])
    statuses = simulate(only: [], () => tasks.map_index(2, i => {
      mo.put("/products/{skus[i]}", carton("Oat", 1_000, 200, 1.0).json()).status()
    }))

    expect statuses.sorted() == [200, 409]
  })
}
