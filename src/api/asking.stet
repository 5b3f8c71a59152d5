// The route by which a picker asks for substitutes for an order's line.
import error
import json { Json }
import server/http { Request }
import server/verbs { Verbs }
import /src/access { Picker }
import /src/answer { LineAnswer }
import /src/attribute { Name }
import /src/packs { Quantity }
import /src/product { Packs, Sku }
import /src/promises
import /src/search { Limit }
import /src/state { database, State }
import ./orders
import ./reply_promises
import ./situation
import ./substitutes

pub fn add_routes(edit router: http.Router<Text>) {
  router.read("POST /orders/:id/lines/:sku/substitutes", ask)
}

pub data LineQuestion is Json { found: Packs = 0, limit: Limit = 5 }

fn ask(
  picker: Picker,
  request: Request,
  id: Name,
  sku: Sku,
  body: http.Later<LineQuestion>,
) -> LineAnswer {
  asked = if request.has_body() { body.read() } else { LineQuestion {} }
  database.read(request, state => answer_for_line(state, picker, id, sku, asked))
}

pub fn answer_for_line(
  state: State,
  picker: Picker,
  id: Name,
  sku: Sku,
  asked: LineQuestion,
) -> LineAnswer {
  spec line_case = reply_promises.case_of_line(state, id, sku, asked.found)
  spec named_backup = reply_promises.line_of(state, id, sku)?.backup

  // Whatever the customer has named, the picker is only offered what keeps every rule.
  claim if succeeds {
    line_case is some(case)
      and promises.describes_missing(result.ordered, case.missing)
      and every it in result.suggestions { case.allows_offer(it.suggestion.value, result.ordered) }
  }

  // A backup that would do is first, in its best number of packs.
  claim if succeeds and named_backup is some(its_sku) {
    line_case is some(case)
      and case.has_best_count(promises.marked_first(result.suggestions), its_sku)
  }

  // Apart from that, it's the usual answer to the line's question.
  claim if succeeds {
    any substitutes.usual_answer(rows, its_situation, limit) returned ranked {
      identical(line_case, some(its_situation.as_case(rows)))
        and limit == asked.limit
        and (promises.lists_unmarked(result.suggestions, ranked.suggestions)
          or (named_backup is some(its_sku)
            and promises.puts_first(result.suggestions, its_sku, ranked.suggestions, asked.limit)))
    }
  }

  order = error.found(state.orders.get(id))
  line = order.lines[orders.find_open_line(order, sku)]
  quantity = Quantity.of(line.quantity - asked.found)
    else fail error.with_field(error.bad_request("must be below the quantity"), "found")

  // The ordered product is never offered, so the packs that were found make no difference.
  at_line =
    situation.look_up(state, picker, order.store, sku, order.customer, quantity, line.picks())
  usual = substitutes.usual_answer(state, at_line, asked.limit)
  backup = if line.backup is some(named) {
    substitutes.suggest_alone(state, at_line, named)
  } else {
    none
  }

  answer.with_backup_first(usual, backup, asked.limit)
}
