Sq¼3åDšŸ:?]“¸İĞõ¸2—5´ÃVaC¼»Ä1G)