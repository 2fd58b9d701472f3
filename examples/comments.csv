id,text
C-1,"Dear Administrator,

I write to oppose section 3.2 of the proposed rule. Studies show that family farms cannot afford to test their wells every week. Please do not adopt section 4 as it is written."
C-2,"Dear Administrator,

I write to oppose section 3.2 of the proposed rule. Studies show that family farms cannot afford to test their wells every week. Please do not adopt section 4 as it is written.

Ann Lee"
C-3,"Dear Administrator,

I write to oppose section 3.2 of the proposed rule. Studies show that family farms cannot afford to test their wells every week. We measured nitrates above the limit in § 5.1(b) in 9 of 12 wells. Please do not adopt section 4 as it is written."
C-4,"Dear Administrator,

I write to oppose section 3.2 of the proposed rule. Studies show that family farms cannot afford to test their wells every week. Please do adopt section 4 as it is written."
C-5,Clean water matters to me. Phase in the tests over three years.
C-6,"Dear Administrator, I write to oppose section 3.2 of the proposed rule. Studies show that family farms cannot afford to test their wells every week. Please do not adopt section 4 as it is written."
