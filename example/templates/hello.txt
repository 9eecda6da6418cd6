Subject: Your question about {{topic}}

Hi {{name}},

Thanks for asking about {{topic}}. Would a short call help?
If you would rather not hear from me, just reply and say so.

Ada
