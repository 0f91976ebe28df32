fn parsed(text: Str) -> Collection { Collection.parse(text, 132, 1000) }

test "heaps are read in any order, with counts in either form" {
  expect parsed("nothing") == Collection.empty()
  expect parsed("5+12+9+5").heaps == [12, 9, 5, 5]
  expect parsed(each("5(x4)", "5x4", "5+5(x2)+5x1")).heaps == [5, 5, 5, 5]
  expect parsed("1x2+132+2(x1)+1").heaps == [132, 2, 1, 1, 1]
}

test "a heap is a plain number of 1 or more" {
  expect parsed(each("", "0", "5+0+2", "-5", "5.0", "５", "Nothing")) fails :malformed
}

test "heaps are joined by single plus signs, and the word nothing stands alone" {
  expect parsed(each("+5", "5+", "5++2", "5 + 2", " 5", "5,2", "nothing+1")) fails :malformed
}

test "a count is one number of 1 or more, after a heap" {
  text = each("5x0", "5(x0)", "0x5", "x4", "(x4)", "5x", "5(x)", "5x-1", "5x2x2", "nothingx2")
  expect parsed(text) fails :malformed
}

test "a count is written in one of its two forms" {
  text = each("5X4", "5(4)", "5(x4", "5x4)", "5(x4))", "5(x4)x2", "5x2(x2)")
  expect parsed(text) fails :malformed
}

test "a heap that's too large is refused as that, however many counters there are" {
  text = each("133", "2+133", "65536", "1x5000+133", "99999999999999999999x99999999999999999999")
  expect parsed(text) fails :heap_too_large
}

test "too many counters are refused, however they're reached" {
  expect parsed(each("1x1000", "125x8", "3x333+1")).counters() == 1000
  text = each("1x1001", "3x334", "3x333+2", "132x72057594037927936", "1x99999999999999999999")
  expect parsed(text) fails :too_many_counters
}

type Few = Int where 1 <= it <= 12

test "a collection reads back as it's written" (groups: List<(Few, Few)>) {
  written = Collection.of(groups.flat_map(((heap, count)) => List.filled(count, Heap(heap))))
  expect Collection.parse(written.text(), 12, written.counters()) == written
}
