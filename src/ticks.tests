fn edited(line: Str) -> Passage { Passage { kind: :edited, added: "{line}\n" } }

fn group(pages: [Name], devices: [Name]) -> Group {
  Group {
    pages,
    audiences: devices.map(device => Audience { device, plan: "p", region: "r", language: "l" }),
  }
}

test "a later tick of a passage replaces the earlier one, and frees the lists that only that had" {
  var earlier = Ticks(), later = Ticks()
  earlier.add(edited("again"), [group(["a"], ["car"])])
  earlier.add(edited("once"), [group(["b"], ["tv"]), group(["c", "d"], ["phone"])])
  later.add(edited("again"), [group(["c", "d"], ["tv"])])
  later.add_earlier(earlier)
  expect later.groups(edited("again")) == [group(["c", "d"], ["tv"])]
  expect later.groups(edited("once")) == [group(["b"], ["tv"]), group(["c", "d"], ["phone"])]
  expect later.groups(edited("never")) is none
  expect later.page_lists.size == 2 and later.audience_lists.size == 2
}

test "ticks have room for just 16 MiB, in which a list that they share counts once" {
  excess = each(0, 1)
  others = "x\n".size + 2 * 64 + "a bc ".size + "tv.p.r.l ".size
  var ticks = Ticks()
  for line in ["x", "y".repeat((16 << 20) - others - 1 + excess)] {
    ticks.add(edited(line), [group(["a", "bc"], ["tv"])])
  }

  if excess == 0 {
    ticks.check_room()
  } else {
    expect ticks.check_room() fails Rejection { code: :full, .. }
  }
}
