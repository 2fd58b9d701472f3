{
  "sections": ["3.2", "4", "5.1(b)"],
  "evidence": ["studies show", "we measured", "our records", "survey"],
  "alternatives": ["instead", "phase in", "a better approach"],
  "templates": [
    {
      "name": "Family farms",
      "text": "Dear Administrator,\n\nI write to oppose section 3.2 of the proposed rule. Studies show that family farms cannot afford to test their wells every week. Please do not adopt section 4 as it is written."
    }
  ]
}
