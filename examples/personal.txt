# A year for a six-ring Personal binder.
title: Ada's Year
dates: 2027
page: 95 x 171 mm
holes: 22, 41, 60, 111, 130, 149 mm
hole diameter: 5.5 mm
hole inset: 6 mm
margin: 4 mm
hours: 8:00-18:00

every Mon, Wed and Fri except 2027-08-02 to 2027-08-13 | 9:00-9:30   | Stand-up
every Tuesday until 2027-06-29                         | 10:00-12:30 | Bookbinding class
every 2 weeks from 2027-01-12                          | 11:30-13:00 | Lunch with Charles
every Thursday                                         | 14:00-16:00 | Studio
every Wednesday                                        | 12:00-12:05 | Water the ferns
last Friday of each month                              | 15:00-17:00 | Month-end accounts
second Saturday of each month                          | 9:00-12:00  | Farmers' market
day 1 of each month                                    | all day     | Rent
every 10 December                                      | all day     | My birthday
2027-08-02 to 2027-08-13                               | all day     | Cornwall
2027-01-28                                             | 14:30-15:30 | Paper delivery
2027-01-28                                             | 15:00-17:30 | Proofs to the printer
2027-01-30                                             | 17:00-19:30 | Concert
2027-01-31                                             | all day     | Mum's birthday
