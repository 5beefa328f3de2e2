import ./inputs { Input }
import ./parser

fn rejoined(chain: Chain, text: Str) -> Text {
  ranges = ["a", "b", "c"].map(name => Input { name, low: 1, high: 2 })
  var (graph, id) = Graph.of(parser.parse(text), ranges, :double)
  links = chain.split(edit graph, Link { id })
  joined = chain.join(edit graph, links)
  "{graph.formula(joined)}"
}

test rejoined {
  :sum, "a - (b - c)"             => "a - b + c"
  :sum, "-a + b"                  => "b - a"
  :sum, "-(a + b)"                => "-a - b"
  :sum, "a + 1 - (a + 3) + b * c" => "b * c - 2"
  :sum, "a - a"                   => "0"
  :sum, "0.1 + a + 0.2"           => "a + 0.2 + 0.1"
  :product, "a / (b / c)"         => "a / b * c"
  :product, "a * 6 / (a * b * 4)" => "1.5 / b"
  :product, "a / 3"               => "a / 3"
  :product, "-a * -b"             => "a * b"
  :product, "a * -b"              => "-(a * b)"
  :product, "-a / a / b"          => "-1 / b"
  :product, "a / a / b"           => "1 / b"
  :product, "a * 0"               => "0"
}

test "only the end of a long chain is opened" {
  expect rejoined(:sum, "1 + 1" + " + 1".repeat(8)) == "1 + 1 + 1 + 7"
}
