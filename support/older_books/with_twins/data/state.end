
3877310590 11698 16 2 5803
