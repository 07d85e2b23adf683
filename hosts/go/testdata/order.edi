ISA*00*          *00*          *ZZ*PARTSCO        *ZZ*ACME           *270107*0930*U*00401*000000042*0*P*>~
GS*PO*PARTSCO*ACME*20270107*0930*42*X*004010~
ST*850*0001~
BEG*00*SA*PO-1001**20270107~
CUR*BY*USD~
PO1*1*10*BX*12.5**VP*BOLT-M8~
PO4*100~
DTM*002*20270201~
PO1*2*20*BX*9**VP*BOLT-M10~
PO4*50~
DTM*002*20270201~
PO1*3*5*BX*8**VP*NUT-M8~
PO4*200~
DTM*002*20270201~
PO1*4*2000*EA*0.01**VP*WASHER-M8~
DTM*002*20270215~
PO1*5*3*DZ*10**VP*STUD-M12~
DTM*002*20270215~
CTT*5~
SE*18*0001~
GE*1*42~
IEA*1*000000042~
