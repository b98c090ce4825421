.form-buttons { display: flex; flex-direction: row; justify-content: end }
.danger { margin-inline-end: auto }
