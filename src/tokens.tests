fn texts(source: Str) -> Text { split(source).map(token => token.text).join("|") }

expect texts("for i in 0..n\{x=6.02e+23<=.. }") == "for|i|in|0|..|n|\{|x|=|6.02e+23|<=|..|}|"
expect texts("a # größe\r\n  b_2 # no newline") == "a|b_2|"
expect texts("1e 2e+x") == "1|e|2|e|+|x|"
expect split("in inside 2.5E-1").map(token => token.kind) == [:symbol, :name, :number(0.25), :end]
expect split("x = 1e999") fails Mistake { at: 4, .. }
expect split("x é") fails Mistake { at: 2, .. }
expect split("x ! y") fails Mistake { at: 2, .. }
