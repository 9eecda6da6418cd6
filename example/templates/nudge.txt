Subject: Re: Your question about {{topic}}

Hi {{name}},

Is {{topic}} still on your mind? I am happy to answer by mail too.

Ada
