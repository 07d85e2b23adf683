line 1: delayed (split delivery)
  1000 ordered at 12.50 per 100
  600 confirmed: BOLT-M8 for 2027-02-01 at 0.125 per 1 (same), by segment 6 of #7 of 2027-01-08 10:15:00
  400 delayed: BOLT-M8 for 2027-03-15 at 0.125 per 1 (same), by segment 6 of #8 of 2027-01-12 08:45:30
  after #7 of 2027-01-08 10:15:00: delayed (split delivery)
    600 confirmed: BOLT-M8 for 2027-02-01 at 0.125 per 1 (same), by segment 6 of #7 of 2027-01-08 10:15:00
    400 delayed: BOLT-M8 for 2027-03-01 at 0.125 per 1 (same), by segment 7 of #7 of 2027-01-08 10:15:00
      segment 5: "PO1|1|1000|EA|0.125||VP|BOLT-M8"
      segment 6: "ACK|IA|600|EA|067|20270201"
      segment 7: "ACK|IB|400|EA|067|20270301"
  after #8 of 2027-01-12 08:45:30: delayed (split delivery)
    600 confirmed: BOLT-M8 for 2027-02-01 at 0.125 per 1 (same), by segment 6 of #7 of 2027-01-08 10:15:00
    400 delayed: BOLT-M8 for 2027-03-15 at 0.125 per 1 (same), by segment 6 of #8 of 2027-01-12 08:45:30
      segment 5: "PO1*1"
      segment 6: "ACK*IB*4*BX*067*20270315"
line 2: repriced, delayed (split delivery)
  1000 ordered at 9.00 per 50
  750 confirmed: BOLT-M10 for 2027-02-01 at 19.50 per 100 (higher), by segment 9 of #7 of 2027-01-08 10:15:00
  250 delayed: BOLT-M10 for 2027-02-10 at 19.50 per 100 (higher), by segment 8 of #8 of 2027-01-12 08:45:30
  after #7 of 2027-01-08 10:15:00: repriced
    price rose from 9.00 per 50 to 19.50 per 100
    1000 confirmed: BOLT-M10 for 2027-02-01 at 19.50 per 100 (higher), by segment 9 of #7 of 2027-01-08 10:15:00
      segment 8: "PO1|2|1000|EA|19.5|HP|VP|BOLT-M10"
      segment 9: "ACK|IA|1000|EA"
  after #8 of 2027-01-12 08:45:30: repriced, delayed (split delivery)
    750 confirmed: BOLT-M10 for 2027-02-01 at 19.50 per 100 (higher), by segment 9 of #7 of 2027-01-08 10:15:00
    250 delayed: BOLT-M10 for 2027-02-10 at 19.50 per 100 (higher), by segment 8 of #8 of 2027-01-12 08:45:30
      segment 7: "PO1*2"
      segment 8: "ACK*DR*5*BX*067*20270210"
line 3: substituted, unanswered
  1000 ordered at 8.00 per 200
  800 confirmed: NUT-M8-ZN for 2027-02-01 at 0.04 per 1 (same), by segment 11 of #7 of 2027-01-08 10:15:00
  200 unanswered
  after #7 of 2027-01-08 10:15:00: substituted, unanswered
    800 confirmed: NUT-M8-ZN for 2027-02-01 at 0.04 per 1 (same), by segment 11 of #7 of 2027-01-08 10:15:00
    200 unanswered
      segment 10: "PO1|3|1000|EA|0.04||VP|NUT-M8"
      segment 11: "ACK|IS|800|EA||||VP|NUT-M8-ZN"
line 4: rejected
  2000 ordered at 0.01 per 1
  2000 rejected, by segment 13 of #7 of 2027-01-08 10:15:00
  after #7 of 2027-01-08 10:15:00: rejected
    2000 rejected, by segment 13 of #7 of 2027-01-08 10:15:00
      segment 12: "PO1|4|2000|EA|0.01||VP|WASHER-M8"
      segment 13: "ACK|IR"
      segment 14: "MSG|Discontinued"
line 5: accepted
  36 ordered at 10.00 per 12
  36 confirmed: STUD-M12 for 2027-02-10 at 0.8333 per 1 (rounded), by segment 16 of #7 of 2027-01-08 10:15:00
  after #7 of 2027-01-08 10:15:00: accepted
    36 confirmed: STUD-M12 for 2027-02-10 at 0.8333 per 1 (rounded), by segment 16 of #7 of 2027-01-08 10:15:00
      segment 15: "PO1|5|36|EA|0.8333||VP|STUD-M12"
      segment 16: "ACK|IA|36|EA|067|20270210"
