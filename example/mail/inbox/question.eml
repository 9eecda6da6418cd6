From: Ann <ann@example.org>
To: ada@example.com
Subject: Invoicing?
Message-ID: <question@example.org>

Can it send invoices?
