// The counting behind `entries_of`.
part of state

// If n rising numbers are all from 0 to n - 1, then each is its own place in the list.
proof fn rises_by_ones(numbers: [Int]) {
  require every number in numbers { 0 <= number < numbers.size }
  require every i in 1..numbers.size { numbers[i - 1] < numbers[i] }
  claim every i, number in numbers { number == i }

  prove every i in 0..numbers.size { numbers[i] >= i }
  prove every i in 0..numbers.size { numbers[numbers.size - 1 - i] <= numbers.size - 1 - i }
  prove every i in 0..numbers.size { numbers[i] <= i } by {
    spec back = numbers.size - 1 - i
    prove numbers[numbers.size - 1 - back] <= i
  }
}
