expect describe(:split, "60/30/rest") == "60%, 30%, 10% (6:3:1)"
expect describe(:mix, "1:4") == "1:4 (20%, 80%)\n  rival: 1:3 (part to whole)"
expect describe(:share, "1:4") fails :ambiguous(_)
