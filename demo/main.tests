import system { FakeLog, FakeStdout }

test "the first page isn't touched by the correction that arrives halfway through it" {
  var stdout = FakeStdout.new()
  code = with Console = edit stdout, Log = FakeLog.new() { main() }
  expect code == 0
  expect stdout.out.utf8_lossy() == """
    wire: Docks, revision 1: applied
    wire: Hilltop, revision 1: applied
    ALDER LEADS with 2 of 4 precincts in
    wire: Docks, revision 2: applied
    wire: Market, revision 1: applied
    wire: Docks, revision 1: stale
      [Docks: Alder] [Hilltop: Birch] [Market: waiting] [Orchard: waiting]
      Coast, 1 of 2 precincts in: Alder 910, Birch 190
      Upland, 1 of 2 precincts in: Alder 340, Birch 520
      Alder  1,250
      Birch    710

    BIRCH LEADS with 3 of 4 precincts in
      [Docks: Birch] [Hilltop: Birch] [Market: Alder] [Orchard: waiting]
      Coast, 2 of 2 precincts in: Alder 595, Birch 1,298
      Upland, 1 of 2 precincts in: Alder 340, Birch 520
      Alder    935
      Birch  1,818

    Since the first page:
      Docks, Alder: 910 -> 190
      Docks, Birch: 190 -> 910
      Market, Alder: no count -> 405
      Market, Birch: no count -> 388
      Counties to redraw: Coast

    Closing its snapshot took old versions from 2 to 0.

    """
}
