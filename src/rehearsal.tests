import ./engine
import ./parser
import ./script

// a is node 1, o is 2, b is 3, c is 4 and d is 5.
const extras = `do a undo A  scope o optional { do b undo B  do c undo C }  do d undo D`

fn is_believed(answers: Str, ending: Ending, unwound: [Size]) -> Bool {
  flow = parser.parse("workflow w \{ {extras} }")
  rehearsal = engine.rehearse(flow, script.parse(answers, flow))
  Rehearsal { ..rehearsal, ending, unwound: Set.of(unwound) }.is_borne_out(flow)
}

test "an ending is only believed if the ledger bears it out" {
  ending = each(Ending.all)
  expect is_believed("", ending, []) == (ending == :completed)
  expect is_believed("c: fail", ending, [2, 3, 4]) == (ending == :completed)
  expect is_believed("d: fail", ending, [0, 1, 2, 3, 4, 5]) == (ending == :rolled_back)
  expect is_believed("c: hang", ending, [2, 3, 4]) == (ending == :stuck)
  expect is_believed("d: fail  A: hang", ending, [0, 1, 2, 3, 4, 5]) == (ending == :stuck)
}

test "a rollback that's too wide, too narrow or missing isn't believed" {
  expect not is_believed("", :completed, [5])
  expect not is_believed("c: fail", :completed, each([2, 3], [2, 4], [3, 4]))
  expect not is_believed("a: fail", :completed, [])
  expect not is_believed("d: fail", :rolled_back, [0, 2, 3, 4, 5])
}
