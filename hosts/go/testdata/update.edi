ISA*00*          *00*          *ZZ*ACME           *ZZ*PARTSCO        *270112*0845*U*00401*000000008*0*P*>~
GS*PR*ACME*PARTSCO*20270112*084530*8*X*004010~
ST*855*0001~
BAK*00*AE*PO-1001*20270107~
PO1*1~
ACK*IB*4*BX*067*20270315~
PO1*2~
ACK*DR*5*BX*067*20270210~
CTT*2~
SE*8*0001~
GE*1*8~
IEA*1*000000008~
