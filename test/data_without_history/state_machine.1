














































652462208 #2 250

2525972338 0 RÁ¿4‚ž©VÒbjLQOQSQ§QªQÍQéQDR»R¼R‚!t3”ûJÁ7†6Ø]¼lˆšÀVÒ:QColdYQ‚‰K²Å„ÏûJÉ\bû»YQYQéLQOQSQgQWQ¢ŠÀ–¡ÇèDacme<QEQEbirch=Q>Q‚!t3”ûJ

2184213496 1 
