Á2²ÆvjÛõ‡Š¨‘¶/j;¯}EMöÇÓ¯º®òª¾èÏì