# An element, a colon, and its spellings. A hyphen shows where the word may go on.
church: kil-, cill, temple-, -kirk
fort: rath-, lis-, dun-, caher-
wood: derry-, doire, -wood
