date,hour,lid_m,wind_from_deg,wind_m_s,upper_wind_from_deg,upper_wind_m_s
2027-01-04,0,110,78,0.6,305,4.5
2027-01-04,1,110,82,0.6,302,4.5
2027-01-04,2,110,81,0.6,299,4.5
2027-01-04,3,110,87,0.6,296,4.5
2027-01-04,4,110,72,0.6,300,4.5
2027-01-04,5,110,71,0.6,310,4.5
2027-01-04,6,110,69,0.6,302,4.5
2027-01-04,7,110,76,0.6,291,4.5
2027-01-04,8,110,91,0.6,294,4.5
2027-01-04,9,110,65,0.6,292,4.5
2027-01-04,10,226,295,1.0,298,4.5
2027-01-04,11,328,288,1.4,295,4.5
2027-01-04,12,404,276,1.6,292,4.5
2027-01-04,13,444,296,1.8,302,4.5
2027-01-04,14,444,302,1.8,306,4.5
2027-01-04,15,404,296,1.6,299,4.5
2027-01-04,16,328,294,1.4,297,4.5
2027-01-04,17,226,297,1.0,299,4.5
2027-01-04,18,110,66,0.6,304,4.5
2027-01-04,19,110,70,0.6,295,4.5
2027-01-04,20,110,73,0.6,304,4.5
2027-01-04,21,110,65,0.6,298,4.5
2027-01-04,22,110,76,0.6,300,4.5
2027-01-04,23,110,82,0.6,300,4.5
2027-01-05,0,80,72,0.4,291,3.8
2027-01-05,1,80,95,0.4,299,3.8
2027-01-05,2,80,71,0.4,301,3.8
2027-01-05,3,80,70,0.4,290,3.8
2027-01-05,4,80,75,0.4,302,3.8
2027-01-05,5,80,67,0.4,305,3.8
2027-01-05,6,80,73,0.4,306,3.8
2027-01-05,7,80,85,0.4,296,3.8
2027-01-05,8,80,72,0.4,306,3.8
2027-01-05,9,80,89,0.4,290,3.8
2027-01-05,10,155,277,0.7,298,3.8
2027-01-05,11,221,301,1.0,292,3.8
2027-01-05,12,270,279,1.1,302,3.8
2027-01-05,13,296,293,1.2,291,3.8
2027-01-05,14,296,287,1.2,290,3.8
2027-01-05,15,270,284,1.1,299,3.8
2027-01-05,16,221,295,1.0,297,3.8
2027-01-05,17,155,277,0.7,308,3.8
2027-01-05,18,80,95,0.4,306,3.8
2027-01-05,19,80,92,0.4,294,3.8
2027-01-05,20,80,86,0.4,309,3.8
2027-01-05,21,80,77,0.4,300,3.8
2027-01-05,22,80,88,0.4,305,3.8
2027-01-05,23,80,69,0.4,299,3.8
2027-01-06,0,70,88,0.3,309,3.2
2027-01-06,1,70,85,0.3,294,3.2
2027-01-06,2,70,66,0.3,306,3.2
2027-01-06,3,70,85,0.3,303,3.2
2027-01-06,4,70,88,0.3,306,3.2
2027-01-06,5,70,69,0.3,306,3.2
2027-01-06,6,70,89,0.3,306,3.2
2027-01-06,7,70,83,0.3,290,3.2
2027-01-06,8,70,91,0.3,308,3.2
2027-01-06,9,70,90,0.3,310,3.2
2027-01-06,10,121,282,0.5,292,3.2
2027-01-06,11,166,275,0.7,291,3.2
2027-01-06,12,199,279,0.8,310,3.2
2027-01-06,13,217,286,0.9,293,3.2
2027-01-06,14,217,287,0.9,304,3.2
2027-01-06,15,199,292,0.8,291,3.2
2027-01-06,16,166,295,0.7,290,3.2
2027-01-06,17,121,295,0.5,307,3.2
2027-01-06,18,70,86,0.3,297,3.2
2027-01-06,19,70,80,0.3,298,3.2
2027-01-06,20,70,65,0.3,304,3.2
2027-01-06,21,70,90,0.3,292,3.2
2027-01-06,22,70,88,0.3,306,3.2
2027-01-06,23,70,93,0.3,307,3.2
2027-01-07,0,130,277,1.1,306,6.5
2027-01-07,1,130,277,1.1,305,6.5
2027-01-07,2,130,283,1.1,292,6.5
2027-01-07,3,130,302,1.1,298,6.5
2027-01-07,4,130,282,1.1,296,6.5
2027-01-07,5,130,282,1.1,310,6.5
2027-01-07,6,130,289,1.1,305,6.5
2027-01-07,7,130,302,1.1,302,6.5
2027-01-07,8,130,277,1.1,305,6.5
2027-01-07,9,130,304,1.1,299,6.5
2027-01-07,10,324,299,1.8,291,6.5
2027-01-07,11,496,294,2.5,310,6.5
2027-01-07,12,623,295,3.0,296,6.5
2027-01-07,13,691,277,3.2,309,6.5
2027-01-07,14,691,279,3.2,300,6.5
2027-01-07,15,623,283,3.0,310,6.5
2027-01-07,16,496,298,2.5,299,6.5
2027-01-07,17,324,294,1.8,308,6.5
2027-01-07,18,130,279,1.1,290,6.5
2027-01-07,19,130,290,1.1,291,6.5
2027-01-07,20,130,290,1.1,298,6.5
2027-01-07,21,130,296,1.1,293,6.5
2027-01-07,22,130,297,1.1,296,6.5
2027-01-07,23,130,296,1.1,305,6.5
