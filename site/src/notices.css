.notice {
  display: flex;
  flex-wrap: wrap;
  align-items: center;
  justify-content: center;
  gap: 10px 24px;
  padding: 16px 22px;
  border: 1px solid #ffd76a55;
  border-radius: 14px;
  background: #171d38f5;
  box-shadow: 0 10px 40px #0008;
}

p {
  flex: 1 1 16rem;
  margin: 0;
}

strong {
  display: block;
  color: var(--gold);
  font: bold 1.4rem var(--font-heading);
}
