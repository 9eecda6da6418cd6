Subject: Re: Your question about {{topic}}

Hi {{name}},

This is my last note. Write any time.

Ada
