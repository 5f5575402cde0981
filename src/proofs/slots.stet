// The induction behind `each_percent_is_one_slot`.
part of slots

// A span's slots below `end` are those from its first on, and those that wrap round to slot 0.
proof fn count_so_far(first: Slot, percent: Percent, end: Int) {
  require 0 <= end <= 100
  decreases end
  claim range_list(0, end).count(slot => is_among(slot, first, percent))
    == min(max(end - first, 0), percent) + min(max(first + percent - 100, 0), end)

  if end > 0 { count_so_far(first, percent, end - 1) }
}
