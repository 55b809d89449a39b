months, one_list: 3077e2f8b472fd8d
months, districts: 2cf4f00947ed247a
months, towns: aa68b6d70b121c6f
earnings, one_list: dcd4ede290c612f1
earnings, districts: 1717f7a4428236c1
earnings, towns: 7cdd0024b0a00a3a
