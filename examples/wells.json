{
  "templates": [{"name": "Wells", "text": "I oppose the rule on wells. Do not adopt section 4."}],
  "sections": ["3.2", "4"],
  "evidence": ["we measured"],
  "alternatives": ["instead"]
}
