import ./herd_list
import ./pens { Outcome }

test "the sample fills its pens as a count of its file does" {
  sample = sample_plan()
  outcome = Outcome(sample.outline.branches, sample.pens, herd_list.read(sample.herd_list).animals)
  expect outcome.loads.values().map(load => load.members.size) == [3, 4, 18, 14, 78, 20, 17, 52]
}
