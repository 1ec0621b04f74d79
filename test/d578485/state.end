
3490263919 15149 15 2 4611
