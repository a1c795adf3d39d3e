// The trees that several suites use.

import ../../fewcounters { Block, arm, choice, do_while, exit, forever, sequence, step, while_loop }

// Its counters are "deny", "hit" and "miss". The parameters are for making a tree that differs.
pub fn request(hit_weight: F64 = 9.0, target: Str = "request", last: Str = "reply") -> Block {
  sequence("request", [
    choice("auth", [arm(99.0, step("allow")), arm(1.0, exit("deny", target))]),
    choice("cache", [arm(hit_weight, step("hit")), arm(1.0, step("miss"))]),
    step(last),
  ])
}

pub fn server() -> Block {
  kind = choice("kind", [arm(9.0, step("get")), arm(1.0, step("put"))])
  sequence("main", [step("boot"), forever("serve", sequence("turn", [step("wait"), kind]))])
}

pub fn watcher() -> Block {
  choice("mode", [arm(1.0, step("once")), arm(1.0, forever("watch", step("poll")))])
}

pub fn job() -> Block {
  sequence("job", [while_loop("scan", step("row"), 10.0), step("save")])
}

pub fn retry() -> Block { do_while("retry", step("send"), 1.0) }

pub fn leaving_at_once() -> Block {
  sequence("main", [do_while("once", exit("leave", "main")), step("dead")])
}

pub fn search() -> Block {
  item = choice("item", [arm(9.0, step("skip")), arm(1.0, exit("found", "search"))])
  sequence("search", [while_loop("scan", item), step("give up")])
}

// Its counters are "b", "c" and "d".
pub fn flow() -> Block { two_choices(9.0, 2.0) }

// The same program with other guesses, whose counters are "a", "b" and "d".
pub fn retuned() -> Block { two_choices(2.0, 9.0) }

fn two_choices(a_weight: F64, c_weight: F64) -> Block {
  sequence("flow", [
    choice("first", [arm(a_weight, step("a")), arm(1.0, step("b"))]),
    choice("second", [arm(c_weight, step("c")), arm(1.0, step("d"))]),
  ])
}

// A choice whose two arms are equally likely.
pub fn either(name: Str, take first: Block, take second: Block) -> Block {
  choice(name, [arm(1.0, first), arm(1.0, second)])
}
