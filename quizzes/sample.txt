# question TEXT | LOW HIGH | ANSWER | HINT | HINT ...
question How many bones does an adult human have? | 1 1000 | 206 | A newborn has more, about 270. | The hands and feet have 106, which is just over half. | It isn't a multiple of 4 or 5.
question In what year was the tin can patented? | 1600 2000 | 1810 | The can opener came more than 40 years later. | Napoleon was emperor. | It was the year of the first Oktoberfest.
question How deep is Lake Baikal, in metres? | 100 5000 | 1642 | It would cover the Burj Khalifa with plenty to spare. | It's within a tenth of a mile of being a mile deep. | Read as a year, it's when the English Civil War began.
question What is the lowest air temperature measured at a weather station, in degrees Celsius? | -150 0 | -89 | Mercury would have frozen solid. | Dry ice is warmer, but not by 20 degrees. | Without its sign, it's a prime.
question How far away is the Moon on average, in kilometres? | 10,000 2,000,000 | 384,400 | Light takes between one and two seconds. | About 30 Earths would fit in the gap. | It's 620 squared.
