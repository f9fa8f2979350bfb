// The tests that run main itself are in end_to_end/.
expect takes_next_argument(each("--reason", "--before"))
expect not takes_next_argument(each("--dry-run", "--reason=Old", "--before=2020-01-01", "a", "1"))
