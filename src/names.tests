import ./parser

fn order_or_mistake(source: Str) -> Text {
  resolve(parser.parse(source)).join(" ") catch e {
    (["{e.at.start}: {e.message}"] + e.details).join(": ")
  }
}

test "definitions keep their order, except to come before what uses them" {
  expect order_or_mistake("a = 1\nb = f(a)\nc = 2\nf(x) = x * d\nd = 3") == "a d f b c"
}

test "an unknown name or a wrong number of arguments is refused, even where it's never used" {
  expect order_or_mistake("f(x) = y") == "7: `y` isn't defined"
  expect order_or_mistake("show x\nf(x) = x") == "5: `x` isn't defined"
  expect order_or_mistake("show f\nf(x, y) = x") == "5: `f` takes 2 arguments, but has 0 here"
  expect order_or_mistake("show a(1)\na = 1")
    == "5: `a` isn't a formula. To multiply, write `a * (…)`"
}

test "a cycle is spelled out" {
  expect order_or_mistake("a = a") == "4: `a` depends on itself: a -> a"
  expect order_or_mistake("z = a\na = f(1)\nf(x) = b\nb = a")
    == "28: `a` depends on itself: a -> f -> b -> a"
}

test "a parameter hides a definition" { expect order_or_mistake("a = f(1)\nf(a) = a") == "f a" }

test "calls have a limit on their depth, and named values don't" {
  var formulas = "f1(x) = x\n", values = "v1 = 1\n"
  for i in 2..=1001 {
    formulas.add("f{i}(x) = f{i - 1}(x)\n")
    values.add("v{i} = v{i - 1}\n")
  }

  expect order_or_mistake(formulas).ends_with("formulas call one another more than 1000 deep here")
  expect order_or_mistake(values).ends_with("v1000 v1001")
}

test "calls may go exactly 1,000 deep, and start again at a named value" {
  var source = "f1(x) = x\nv = f1000(1)\nw = g(1)\ng(x) = v * x\n"
  for i in 2..=1000 { source.add("f{i}(x) = f{i - 1}(x)\n") }
  expect order_or_mistake(source).ends_with("f1000 v g w")
}

test "a short chain of values adds no depth either" {
  var source = "v = 1\nf1(x) = v\n"
  for i in 2..=1000 { source.add("f{i}(x) = f{i - 1}(x)\n") }
  expect order_or_mistake(source).ends_with("f999 f1000")
}
