













































1340011057 #2 223

3556888933 0 Rมฟ4ฉVาbjLQOQSQงQชQอQ้QDRปRผR!t3”๛Jม76ุ]ผlภVา3QColdQQเฃกว่DacmeVQWQDacmeVQเJ07/01/2027WQเ!t3”๛J

2184213496 1 
