import ./problems { Kind }
import ./samples { at, name_of }
import ./timelines { Span }

test "no house rule, retired server or alias to the outside is ever marked" {
  name = name_of("a.test")
  problems = Kind.all.map(kind => Problem { kind, name, span: Span { from: at(0) } })
  expect mark(problems, [name]).filter(it => it.is_ignored).map(it => it.kind)
    == [:alias_loop, :dead_end, :gap, :goes_missing]
}
