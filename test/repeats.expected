scattered: each gets 1: true
scattered: each gets 1: true
scattered, last is first: recipient 1000000000 is listed twice, at positions 0 and 49999999
scattered, last is first: recipient 1000000000 is listed twice, at position 0 of district 1 and position 124999 of district 400
scattered, twice over: recipient 1000000000 is listed twice, at positions 0 and 25000000
scattered, twice over: recipient 1000000000 is listed twice, at position 0 of district 1 and position 0 of district 201
scattered, stuck on one: recipient 8737500000 is listed twice, at positions 12500000 and 12500001
scattered, stuck on one: recipient 8737500000 is listed twice, at position 0 of district 101 and position 1 of district 101
ascending: each gets 1: true
ascending: each gets 1: true
ascending, last is first: recipient 1000000000 is listed twice, at positions 0 and 49999999
ascending, last is first: recipient 1000000000 is listed twice, at position 0 of district 1 and position 124999 of district 400
ascending, twice over: recipient 1000000000 is listed twice, at positions 0 and 25000000
ascending, twice over: recipient 1000000000 is listed twice, at position 0 of district 1 and position 0 of district 201
ascending, stuck on one: recipient 1087500000 is listed twice, at positions 12500000 and 12500001
ascending, stuck on one: recipient 1087500000 is listed twice, at position 0 of district 101 and position 1 of district 101
descending: each gets 1: true
descending: each gets 1: true
descending, last is first: recipient 9223372036854775807 is listed twice, at positions 0 and 49999999
descending, last is first: recipient 9223372036854775807 is listed twice, at position 0 of district 1 and position 124999 of district 400
descending, twice over: recipient 9223372036854775807 is listed twice, at positions 0 and 25000000
descending, twice over: recipient 9223372036854775807 is listed twice, at position 0 of district 1 and position 0 of district 201
descending, stuck on one: recipient 9223372036842275807 is listed twice, at positions 12500000 and 12500001
descending, stuck on one: recipient 9223372036842275807 is listed twice, at position 0 of district 101 and position 1 of district 101
high_bits: each gets 1: true
high_bits: each gets 1: true
high_bits, last is first: recipient -9223372036854775808 is listed twice, at positions 0 and 49999999
high_bits, last is first: recipient -9223372036854775808 is listed twice, at position 0 of district 1 and position 124999 of district 400
high_bits, twice over: recipient -9223372036854775808 is listed twice, at positions 0 and 25000000
high_bits, twice over: recipient -9223372036854775808 is listed twice, at position 0 of district 1 and position 0 of district 201
high_bits, stuck on one: recipient -765097365211185152 is listed twice, at positions 12500000 and 12500001
high_bits, stuck on one: recipient -765097365211185152 is listed twice, at position 0 of district 101 and position 1 of district 101
