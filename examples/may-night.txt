# The forecast. Temperatures are in °F.
night      2027-05-12  # the evening's date
sunset     19:55
sunrise    05:25
air        52          # at sunset
low        37 to 41
dew-point  29 to 33
cloud      0 to 40     # percent
wind       0 to 6      # mph

bed North
  damage   29.5        # the cold that its buds can stand
  startup  12m         # until every sprinkler is spraying
  flow     250         # gallons a minute

bed Mill Pond
  damage   27
  startup  7m30s
  flow     400

bed Upland
  damage   20
  startup  5m
  flow     180

# Add a line for each reading.
reading North      20:00  46.5
reading Mill Pond  20:05  48.0
reading Upland     20:10  49.2
reading North      20:55  41.3
reading Mill Pond  21:00  43.4
reading Upland     21:05  45.6
reading North      21:45  38.2
reading Mill Pond  21:50  40.6
reading Upland     21:55  43.1
