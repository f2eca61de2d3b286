import system { FakeEnv, FakeLog, FakeStdout }

fn run(take arguments: List<Text>) -> (u8, Text) {
  var stdout = FakeStdout.new()
  env = FakeEnv { arguments, trusts_arguments: true }
  code = with Console = edit stdout, Log = FakeLog.new(), Env = take env { main() }
  (code, stdout.out.utf8_lossy())
}

test "each seed draws its own tree in blossom" {
  (code, svg) = run([])
  expect code == 0 and svg.starts_with("<svg") and svg.count("#f29bb8") > 50
  expect run(["1"]) == (0, svg) and run(["2"]).1 != svg
}

test "anything but a seed is refused" {
  expect run(["oak"]) == (2, "") and run(["1", "2"]) == (2, "")
}

test "the trunk comes to know how many tips it carries" {
  var growth = cherry.seedling(each(1, 2, 3))
  for _ in 0..26 { growth.step(cherry.grow) }

  sites = growth.latest().sites()
  tips = sites.count(site => {
    site.symbol is not :turn(_) and site.toward_tips_where(part => part is not :turn(_)).is_empty()
  })

  expect sites[0].symbol is :limb(trunk) and trunk.load == tips
}
